import ./controls { Controls }
import ./stage { Stage }

view Page() {
  <div class="page light" on.keydown={controls.press(event)}>
    <header class="masthead">
      <h1>"The Seal Trains " <em>"You"</em></h1>
    </header>
    <main>
      <section class="arena" aria-label="Poolside">
        <Stage/>
        <Controls/>
      </section>
    </main>
  </div>
}
