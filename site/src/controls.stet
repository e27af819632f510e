// The try in hand, and the buttons and keys that add to it.
import icons { Icon }
import widgets/shortcuts { Command, Keys }
import ./cues { Cue }
import ./game
import ./moves { Move }
import ./narration { narrate }
import ./sound
import ./tiles { MoveIcon, Tile }

const finish_key = "t"

table key_for(move: Move) -> Keys {
  :left   => "left"
  :right  => "right"
  :spin   => "s"
  :bow    => "down"
  :header => "up"
}

live commands = Move.all.map(move => {
  Command { id: Cue.move(move), label: move.label, keys: key_for(move) }
}) + [Command { id: Cue.finish, label: "Ta-da!", keys: finish_key }]

var listener = shortcuts.Listener()

pub fn press(event: KeyEvent) {
  // At the ending a game key only wakes the sound, and the browser may still scroll by it.
  if game.is_over {
    if @commands.any(command => command.keys == shortcuts.keys_of(event)) { sound.wake() }
    return
  }

  cue = @listener.press(event, @commands) else return

  // A key that's held down makes one move.
  if event.repeat { return }
  sound.wake()
  match cue {
    :move(move) => game.cue_move(move)
    :finish => game.cue_finish()
  }
}

pub view Controls() {
  <div class="controls">
    <p class="narration" role="status">{narrate(game.lesson)}</p>
    <CurrentAttempt/>
    // A button that's really disabled would lose the focus at the end of every try.
    <div class="pad">
      for move in Move.all {
        <button
          class="move-{move.name}"
          aria-label={move.label}
          aria-disabled={not game.can_move}
          on.click={game.cue_move(move)}
        >
          <MoveIcon move={move}/>
          {move.label}
          <shortcuts.KeyCaps keys={key_for(move)}/>
        </button>
      }
      <button
        class="ta-da"
        aria-label="Ta-da!"
        aria-disabled={not game.can_finish}
        on.click={game.cue_finish()}
      >
        <Icon name={icons.sparkles}/>
        "Ta-da!"
        <shortcuts.KeyCaps keys={finish_key}/>
      </button>
    </div>
  </div>
}

view CurrentAttempt() {
  attempt = game.lesson.current
  ahead = game.cues.moves_ahead()

  <div class="current">
    <h2>"Try {game.lesson.finished.size + 1}"</h2>
    <ol class="tiles" aria-label="This try">
      for at, move in attempt.moves key at { <Tile move={move} is_barked={attempt.is_barked[at]}/> }
      for at, move in ahead key at { <Tile move={move} is_ahead={true}/> }
      for _ in attempt.moves.size + ahead.size..game.lesson.move_limit {
        <li class="slot" aria-hidden="true"></li>
      }
    </ol>
  </div>
}
