// The try in hand, and the buttons and keys that add to it.
import icons { Icon }
import widgets/shortcuts { Command, Keys }
import ./cues { Cue }
import ./game
import ./moves { Move }
import ./narration { narrate }
import ./slate_state
import ./slate_view { OpenSlate }
import ./sound
import ./tiles { MoveIcon, Tile }
import ./timing

const finish_key = "t"
const ask_key = "e"

table key_for(move: Move) -> Keys {
  :left   => "left"
  :right  => "right"
  :spin   => "s"
  :bow    => "down"
  :header => "up"
}

live commands = Move.all.map(move => {
  Command { id: Cue.move(move), label: move.label, keys: key_for(move) }
})
  + [
    Command { id: Cue.finish, label: "Ta-da!", keys: finish_key },
    Command { id: Cue.ask, label: "Go easier", keys: ask_key },
  ]

var listener = shortcuts.Listener()

pub fn press(event: KeyEvent) {
  // At the ending a game key only wakes the sound, and the browser may still scroll by it.
  if game.is_over {
    if @commands.any(command => command.keys == shortcuts.keys_of(event)) { sound.wake() }
    return
  }

  if slate_state.is_open { slate_view.press(event) }
  cue = @listener.press(event, @commands) else return

  // A key that's held down makes one move, or asks once.
  if event.repeat { return }
  sound.wake()
  choose(cue)
}

fn choose(cue: Cue) {
  match cue {
    :move(move) if slate_state.is_open => slate_state.apply(:write(move))
    :finish if slate_state.is_open => slate_state.perform()
    else => timing.accept(:cue(cue))
  }
}

fn can_choose(cue: Cue) -> Bool {
  match cue {
    :move(_) if slate_state.is_open => not game.slate.is_full()
    :finish if slate_state.is_open => slate_state.can_perform
    else => timing.allows(:cue(cue))
  }
}

pub view Controls() {
  // The focus comes here if the slate has it as it closes.
  <div class="controls" tabindex="-1">
    <p class="narration" class.sr-only={slate_state.is_open} role="status">
      {narrate(game.lesson)}
    </p>
    <CurrentAttempt/>
    // The desk holds the buttons, and the slate when it's open. They then share its dark ground.
    <div id="desk" class="desk" class.open={slate_state.is_open}>
      if slate_state.is_open { <OpenSlate/> }
      <Pad/>
    </div>
  </div>
}

// A button that's really disabled would lose the focus at the end of every try.
view Pad() {
  is_writing = slate_state.is_open
  finish_label = if is_writing { "Perform" } else { "Ta-da!" }

  <div class="pad">
    for move in Move.all {
      <button
        class="move move-{move.name}"
        aria-label={move.label}
        aria-describedby={if is_writing { some("slate-hint") } else { none }}
        aria-disabled={not can_choose(:move(move))}
        on.click={choose(:move(move))}
      >
        <MoveIcon move={move}/>
        {move.label}
        if is_writing { <Icon name={icons.pencil} class="chalk"/> }
        <shortcuts.KeyCaps keys={key_for(move)}/>
      </button>
    }
    <button
      class="ta-da"
      aria-label={finish_label}
      aria-disabled={not can_choose(:finish)}
      on.click={choose(:finish)}
    >
      if is_writing { <Icon name={icons.play}/> } else { <Icon name={icons.sparkles}/> }
      {finish_label}
      <shortcuts.KeyCaps keys={finish_key}/>
    </button>
    <button
      class="easier"
      aria-label="Go easier"
      aria-disabled={not can_choose(:ask)}
      on.click={choose(:ask)}
    >
      <Icon name={icons.flag}/>
      "Go easier"
      <shortcuts.KeyCaps keys={ask_key}/>
    </button>
    <button class="slate-button" aria-expanded={is_writing} on.click={slate_state.toggle()}>
      if is_writing { <Icon name={icons.x}/> } else { <Icon name={icons.pencil}/> }
      "Slate"
    </button>
  </div>
}

view CurrentAttempt() {
  attempt = game.lesson.current
  ahead = timing.cues.moves_ahead()

  <div class="current">
    <h2>"Try {game.lesson.finished.size + 1}"</h2>
    <ol class="tiles" aria-label="This try">
      for at, move in attempt.moves key at { <Tile move={move} is_barked={attempt.is_barked[at]}/> }
      for at, move in ahead key at { <Tile move={move} is_ahead={true}/> }
      for _ in attempt.moves.size + ahead.size..game.lesson.move_limit {
        <li class="slot" aria-hidden="true"></li>
      }
    </ol>
  </div>
}
