import icons { Icon }
import widgets/dialog
import widgets/tooltips
import ./controls { Controls }
import ./ending { Comparison, Verdict }
import ./game
import ./notebook { Notebook }
import ./stage { Stage }

fn offer_to_give_up() {
  detail = "That ends the lesson, and she'll show you what she had in mind."
  if await dialog.confirm(
    "Give up on this trick?",
    detail: detail,
    accept: "Show me",
    decline: "Keep trying",
  ) {
    game.give_up()
  }
}

view Page() {
  <div class="page light" on.keydown={controls.press(event)}>
    <header class="masthead">
      <h1>"The Seal Trains " <em>"You"</em></h1>
      <p class="fish"><Icon name={icons.fish}/>"{game.lesson.fish()} fish"</p>
      if not game.is_over {
        <button on.click={await offer_to_give_up()}><Icon name={icons.eye}/>"Give up"</button>
      }
    </header>
    <main>
      <section class="arena" aria-label="Poolside">
        <Stage/>
        if game.is_over { <Comparison/> } else { <Controls/> }
      </section>
      <aside class="panel">
        if game.is_over { <Verdict/> } else { <Notebook/> }
      </aside>
    </main>
    <dialog.ConfirmDialog/>
    <tooltips.Tooltips/>
  </div>
}
