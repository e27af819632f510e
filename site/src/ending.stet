// What the page shows once the lesson is over: her trick, the player's version, and their beliefs.
import browser
import widgets/tabs
import ./chart { LearningCurve }
import ./curtain_call
import ./game
import ./menu
import ./moves { Move }
import ./progress { progress }
import ./roles
import ./superstitions { Superstition }
import ./tiles { MarkedTiles, Tile }

table Section | title: Str {
  beliefs     | "Superstitions"
  tries       | "Every try"
}

// A superstition takes a word from each of its two moves, so no two have the same name.
table nickname_words(move: Move) -> (Str, Str) {
  :left   => ("Sinister", "Shuffle")
  :right  => ("Righteous", "Sidestep")
  :spin   => ("Lucky", "Twirl")
  :bow    => ("Solemn", "Grovel")
  :header => ("Hopeful", "Bonk")
}

fn nickname(superstition: Superstition) -> Text {
  (adjective, _) = nickname_words(superstition.leads_to)
  (_, noun) = nickname_words(superstition.move)
  "The {adjective} {noun}"
}

pub view Comparison() {
  <div class="comparison">
    // An ending that comes from another tab takes the focus without scrolling the page.
    <h2 tabindex="-1" on.mount={element.focus(prevent_scroll: roles.is_following)}>"Her trick"</h2>
    <ol class="tiles hers">
      for at, move in game.lesson.routine key at {
        <Tile move={move} is_playing={curtain_call.position_of(:seal) == at}/>
      }
    </ol>
    <p>{game.lesson.routine.map(move => move.label).join(", ")}</p>
    if game.lesson.best_attempt() is some(best) {
      <h2>"Your version"</h2>
      <div class="yours">
        <MarkedTiles
          routine={best.routine}
          moves={best.moves}
          is_barked={best.is_barked}
          playing={curtain_call.position_of(:player)}
        />
      </div>
      <p>{tally(game.lesson.routine, best.moves)}</p>
    }
    if not game.slate.moves.is_empty() {
      <h2>"Your slate"</h2>
      <MarkedTiles class="last-slate" routine={game.lesson.routine} moves={game.slate.moves}/>
      <p>{tally(game.lesson.routine, game.slate.moves)}</p>
    }
  </div>
}

fn tally(routine: [Move], moves: [Move]) -> Text {
  counted = progress(routine, moves)
  flourishes = moves.size - counted
  extra = if flourishes == 0 {
    "no flourishes"
  } else {
    flourishes.with_noun("flourish", "flourishes")
  }

  "{counted} of her {routine.size} moves, and {extra}"
}

pub view Verdict() {
  var section = Section.beliefs

  tries = game.lesson.finished.size.with_noun("try", "tries")

  <h2>
    if game.lesson.status == :mastered { "Trained in {tries}!" } else { "Untamed after {tries}" }
  </h2>
  if not game.lesson.finished.is_empty() { <LearningCurve lesson={game.lesson}/> }
  <tabs.Tabs
    id="verdict"
    aria-label="The lesson in review"
    items={Section.all}
    selected={@section}
    on.select={@section = value}
  >
    view label(item) { {item.title} }
  </tabs.Tabs>
  <tabs.Panel id="verdict">
    match @section {
      :beliefs => <Beliefs/>
      :tries => <Review/>
    }
  </tabs.Panel>
  <footer>
    <button on.click={curtain_call.replay()}>"Watch again"</button>
    <button on.click={menu.copy_link()}>"Challenge a friend"</button>
    <button class="primary" on.click={menu.choose_level()}>"Learn another trick"</button>
  </footer>
}

view Beliefs() {
  found = superstitions.find(game.lesson.finished)

  <p class="summary">
    if found.is_empty() {
      "No superstitions! The pigeons can't imagine how you managed it."
    } else {
      "You came to believe in {found.size.with_noun("useless flourish", "useless flourishes")}. "
      "She'd have liked those tries just as much without."
    }
  </p>
  <ol class="entries">
    for at, superstition in found key at { <Belief superstition={superstition}/> }
  </ol>
}

view Belief(superstition: Superstition) {
  attempts = superstition.attempts()
  is_outgrown = superstition.is_outgrown(game.lesson.finished)

  <li class="belief">
    <ol class="tiles" aria-hidden="true">
      <Tile move={superstition.move} is_flourish={true}/>
      <Tile move={superstition.leads_to}/>
    </ol>
    <h3>{nickname(superstition)}</h3>
    <p>
      "An extra {superstition.move.noun} before the {superstition.leads_to.noun}, "
      "in tries {attempts.map(at => "{at + 1}").join(", ")}. "
      <b class.kept={not is_outgrown}>
        if is_outgrown { "Outgrown." } else { "Believed to the end." }
      </b>
    </p>
  </li>
}

view Review() {
  <p class="summary">
    "Each move with a question mark could have been left out, with nothing lost."
  </p>
  <ol class="entries">
    for index, attempt in game.lesson.finished key index {
      <li class="entry" class.rewarded={attempt.is_rewarded()}>
        <p><b>"Try {index + 1}"</b>" · wanted {attempt.standard} · got {attempt.progress()}"</p>
        <MarkedTiles routine={attempt.routine} moves={attempt.moves} is_barked={attempt.is_barked}/>
      </li>
    }
  </ol>
}
