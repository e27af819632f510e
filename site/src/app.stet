import icons { Icon }
import widgets/tooltips
import ./controls { Controls }
import ./game
import ./notebook { Notebook }
import ./stage { Stage }

view Page() {
  <div class="page light" on.keydown={controls.press(event)}>
    <header class="masthead">
      <h1>"The Seal Trains " <em>"You"</em></h1>
      <p class="fish"><Icon name={icons.fish}/>"{game.lesson.fish()} fish"</p>
    </header>
    <main>
      <section class="arena" aria-label="Poolside">
        <Stage/>
        <Controls/>
      </section>
      <aside class="panel"><Notebook/></aside>
    </main>
    <tooltips.Tooltips/>
  </div>
}
