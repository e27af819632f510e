// The open slate as it's drawn, with the buttons and keys that edit it.
import icons { Icon }
import widgets/shortcuts { Command }
import ./game
import ./slate_state
import ./tiles { Tile }

type Tool = back | forward | start | end | erase

// The plain arrows are moves, so the cursor has other keys.
live commands = [
  Command { id: Tool.back, label: "Cursor left", keys: "shift+left" },
  Command { id: Tool.forward, label: "Cursor right", keys: "shift+right" },
  Command { id: Tool.start, label: "Cursor to the start", keys: "home" },
  Command { id: Tool.end, label: "Cursor to the end", keys: "end" },
  Command { id: Tool.erase, label: "Backspace", keys: "backspace" },
]

var listener = shortcuts.Listener()

pub fn press(event: KeyEvent) {
  if @listener.press(event, @commands) is some(tool) { use(tool) }
}

fn use(tool: Tool) {
  match tool {
    :back => slate_state.place_cursor(game.slate.cursor - 1)
    :forward => slate_state.place_cursor(game.slate.cursor + 1)
    :start => slate_state.place_cursor(0)
    :end => slate_state.place_cursor(game.slate.moves.size)
    :erase => slate_state.apply(:erase)
  }
}

pub view OpenSlate() {
  slate = game.slate

  <section id="slate" class="slate" aria-label="Your slate" tabindex="-1">
    <p id="slate-hint" class="hint" class.refusing={slate_state.is_refusing} role="status">
      if slate_state.is_refusing {
        "The slate is full, at {slate.move_limit} moves."
      } else {
        "Writing on the slate, not performing."
      }
    </p>
    if slate_state.reading is some(reading) {
      <p class="finding" role="status">{reading.finding.text(game.trick.level.routine_size)}</p>
    }
    <SlateRow/>
    <div class="tools">
      <button
        class="icon"
        aria-label="Cursor left"
        data-tip="Cursor left (Shift ←)"
        aria-disabled={slate.cursor == 0}
        on.click={use(:back)}
      >
        <Icon name={icons.chevron_left}/>
      </button>
      <button
        class="icon"
        aria-label="Cursor right"
        data-tip="Cursor right (Shift →)"
        aria-disabled={slate.cursor == slate.moves.size}
        on.click={use(:forward)}
      >
        <Icon name={icons.chevron_right}/>
      </button>
      <button
        class="icon"
        aria-label="Backspace"
        data-tip="Remove the move before the cursor (Backspace)"
        aria-disabled={slate.cursor == 0}
        on.click={use(:erase)}
      >
        <Icon name={icons.delete}/>
      </button>
      <button aria-disabled={slate.moves.is_empty()} on.click={slate_state.apply(:replace([]))}>
        "Clear"
      </button>
    </div>
  </section>
}

// The moves and the cursor. A button lies over each gap, and reaches halfway across the tiles
// beside it.
view SlateRow() {
  slate = game.slate

  <div class="slate-row" style.--limit={slate.move_limit} style.--size={slate.moves.size}>
    <ol class="tiles" aria-label="On the slate">
      for at, move in slate.moves key at { <Tile move={move}/> }
      for _ in slate.moves.size..slate.move_limit { <li class="slot" aria-hidden="true"></li> }
    </ol>
    <div class="places">
      for place in 0..=slate.moves.size {
        <button
          class="plain"
          tabindex="-1"
          aria-label="Put the cursor {place_name(place)}"
          aria-current={place == slate.cursor}
          on.click={slate_state.place_cursor(place)}
        ></button>
      }
    </div>
    <p class="sr-only" role="status">"The cursor is {place_name(slate.cursor)}."</p>
  </div>
}

fn place_name(place: Int) -> Text {
  move = game.slate.moves.get(place - 1) else return "at the start"
  "after move {place}, {move.label}"
}
