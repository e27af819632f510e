// The record of finished tries, newest first. It shows only what the player could see and hear.
import icons { Icon }
import ./attempt { Attempt }
import ./game
import ./hunches { Clash }
import ./tiles { Tile }
import ./timing
import ./writing

pub view Notebook() {
  finished = game.lesson.finished

  <h2>
    if finished.is_empty() { "How to play" } else { "Your notebook" }
  </h2>
  if finished.is_empty() { <HowToPlay/> }
  <ol class="entries">
    for index in reverse 0..finished.size {
      clash = if writing.reading is some(reading) { reading.clashes[index] } else { none }
      <Entry attempt={finished[index]} number={index + 1} clash={clash}/>
    }
  </ol>
}

view Entry(attempt: Attempt, number: Int, clash: Clash?) {
  <li class="entry" class.rewarded={attempt.is_rewarded()}>
    <p><b>"Try {number}"</b>" · wanted {attempt.standard} · {outcome(attempt)}"</p>
    <ol class="tiles">
      for at, move in attempt.moves key at {
        <Tile move={move} is_barked={attempt.is_barked[at]} is_clash={clash?.at == at}/>
      }
    </ol>
    if clash is some(mark) {
      <div class="clash">
        <span class="sr-only">"Move {mark.at + 1}, {attempt.moves[mark.at].label}: "</span>
        <span>{mark.text()}</span>
      </div>
    }
    <button
      class="copy ghost small"
      aria-label="Copy to slate, try {number}"
      on.click={writing.copy_in(attempt.moves)}
    >
      "Copy to slate"
    </button>
    <button
      class="repeat icon ghost small"
      aria-label="Repeat try {number}"
      data-tip="Do these moves again"
      aria-disabled={not timing.can_repeat}
      on.click={timing.accept(:repeat(attempt.moves))}
    >
      <Icon name={icons.repeat}/>
    </button>
  </li>
}

fn outcome(attempt: Attempt) -> Text {
  if attempt.is_whole() { return "the whole trick!" }
  if attempt.is_rewarded() { attempt.barks().with_noun("bark", "barks") } else { "silence" }
}

pub view HowToPlay() {
  <ol class="how">
    <li>
      <b>"The seal is the coach today."</b>" She has a trick in mind, and her only word is a bark."
    </li>
    <li><b>"String some moves together,"</b>" and finish each try with Ta-da."</li>
    <li>
      <b>"Her flag is her standard."</b>
      " She barks the moment you've done that many of her moves in order, and at each one more. "
      "They needn't be her first moves, and extras in between do no harm."
    </li>
    <li>
      <b>"She wants more as you improve,"</b>
      " and eases off after three silent tries, or if you press Go easier (E) between tries."
    </li>
    <li>
      <b>"Plan on the slate."</b>
      " While it's open, moves are only written, and Perform plays them. Shift with ← or → moves "
      "its cursor. Write as many moves as her trick has, and it checks that hunch against your tries."
    </li>
    <li><b>"Do the whole trick twice"</b>" to see it, and to find out what you only imagined."</li>
  </ol>
}
