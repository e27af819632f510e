import site
import widgets/tooltips
import ./controls { Controls }
import ./diary { Diary }
import ./ending { Comparison, Verdict }
import ./game
import ./lesson { Lesson }
import ./menu { Dialogs, Masthead }
import ./notebook { Notebook }
import ./sound { Speakers }
import ./stage { Stage }
import ./synth { Synth }
import ./timing

const config = site.Config { base: "./" }

with Speakers = Synth {}

// Nothing else on the page makes her bark.
claim never uses sound.play_bark except [timing.count_move]

// A move is made only where she's heard to answer it, or to bring back a saved lesson.
claim never uses Lesson.perform except [timing.count_move, Diary.lesson_for]

// Every sound goes through the check for Mute, and for a tab that's only following.
claim never uses Speakers.play except [sound.play]

view Page() {
  <div class="page light" on.keydown={controls.press(event)} on.mount={sound.wake_on_clicks()}>
    <Masthead/>
    <main>
      <section class="arena" aria-label="Poolside">
        <Stage/>
        if game.is_over { <Comparison/> } else { <Controls/> }
      </section>
      // The key scrolls the panel back to its top for the verdict, or for another lesson.
      <aside class="panel" key={(game.trick, game.is_over)}>
        if game.is_over { <Verdict/> } else { <Notebook/> }
      </aside>
    </main>
    <Dialogs/>
    <tooltips.Tooltips/>
  </div>
}
