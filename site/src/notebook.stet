// The record of finished tries, newest first. It shows only what the player could see and hear.
import icons { Icon }
import ./attempt { Attempt }
import ./game
import ./how_to_play { HowToPlay }
import ./hunches { Clash }
import ./slate_state
import ./tiles { Tile }
import ./timing

pub view Notebook() {
  finished = game.lesson.finished

  <h2>
    if finished.is_empty() { "How to play" } else { "Your notebook" }
  </h2>
  if finished.is_empty() { <HowToPlay/> }
  <ol class="entries">
    for index in reverse 0..finished.size {
      clash = if slate_state.reading is some(reading) { reading.clashes[index] } else { none }
      <Entry attempt={finished[index]} number={index + 1} clash={clash}/>
    }
  </ol>
}

view Entry(attempt: Attempt, number: Int, clash: Clash?) {
  <li class="entry" class.rewarded={attempt.is_rewarded()}>
    <p><b>"Try {number}"</b>" · wanted {attempt.standard} · {outcome(attempt)}"</p>
    <ol class="tiles">
      for at, move in attempt.moves key at {
        <Tile move={move} is_barked={attempt.is_barked[at]} is_clash={clash?.at == at}/>
      }
    </ol>
    if clash is some(mark) {
      <div class="clash">
        <span class="sr-only">"Move {mark.at + 1}, {attempt.moves[mark.at].label}: "</span>
        <span>{mark.text()}</span>
      </div>
    }
    <button
      class="copy ghost small"
      aria-label="Copy to slate, try {number}"
      on.click={slate_state.copy_in(attempt.moves)}
    >
      "Copy to slate"
    </button>
    <button
      class="repeat icon ghost small"
      aria-label="Repeat try {number}"
      data-tip="Do these moves again"
      aria-disabled={not timing.can_repeat}
      on.click={timing.accept(:repeat(attempt.moves))}
    >
      <Icon name={icons.repeat}/>
    </button>
  </li>
}

fn outcome(attempt: Attempt) -> Text {
  if attempt.is_whole() { return "the whole trick!" }
  if attempt.is_rewarded() { attempt.barks().with_noun("bark", "barks") } else { "silence" }
}
