// The open slate, with the buttons and keys that edit it.
import icons { Icon }
import widgets/shortcuts { Command }
import ./game
import ./tiles { Tile }
import ./writing

type Tool = back | forward | start | end | erase

// The plain arrows are moves, so the cursor has other keys.
live commands = [
  Command { id: Tool.back, label: "Cursor left", keys: "shift+left" },
  Command { id: Tool.forward, label: "Cursor right", keys: "shift+right" },
  Command { id: Tool.start, label: "Cursor to the start", keys: "home" },
  Command { id: Tool.end, label: "Cursor to the end", keys: "end" },
  Command { id: Tool.erase, label: "Backspace", keys: "backspace" },
]

var listener = shortcuts.Listener()

pub fn press(event: KeyEvent) {
  if @listener.press(event, @commands) is some(tool) { use(tool) }
}

fn use(tool: Tool) {
  match tool {
    :back => writing.place_cursor(game.slate.cursor - 1)
    :forward => writing.place_cursor(game.slate.cursor + 1)
    :start => writing.place_cursor(0)
    :end => writing.place_cursor(game.slate.moves.size)
    :erase => writing.apply(:erase)
  }
}

pub view Chalkboard() {
  slate = game.slate

  <section id="slate" class="slate" aria-label="Your slate" tabindex="-1">
    <p id="slate-hint" class="hint" class.refusing={writing.is_refusing} role="status">
      if writing.is_refusing {
        "The slate is full, at {slate.move_limit} moves."
      } else {
        "Writing on the slate, not performing."
      }
    </p>
    if writing.reading is some(reading) {
      <p class="finding" role="status">{reading.finding.text(game.trick.level.routine_size)}</p>
    }
    <Writing/>
    <div class="tools">
      <button
        class="icon"
        aria-label="Cursor left"
        data-tip="Cursor left (Shift ←)"
        aria-disabled={slate.cursor == 0}
        on.click={use(:back)}
      >
        <Icon name={icons.chevron_left}/>
      </button>
      <button
        class="icon"
        aria-label="Cursor right"
        data-tip="Cursor right (Shift →)"
        aria-disabled={slate.cursor == slate.moves.size}
        on.click={use(:forward)}
      >
        <Icon name={icons.chevron_right}/>
      </button>
      <button
        class="icon"
        aria-label="Backspace"
        data-tip="Remove the move before the cursor (Backspace)"
        aria-disabled={slate.cursor == 0}
        on.click={use(:erase)}
      >
        <Icon name={icons.delete}/>
      </button>
      <button aria-disabled={slate.moves.is_empty()} on.click={writing.apply(:replace([]))}>
        "Clear"
      </button>
    </div>
  </section>
}

// A button lies over each gap, and reaches halfway across the tiles beside it.
view Writing() {
  slate = game.slate

  <div class="writing" style.--limit={slate.move_limit} style.--size={slate.moves.size}>
    <ol class="tiles" aria-label="On the slate">
      for at, move in slate.moves key at { <Tile move={move}/> }
      for _ in slate.moves.size..slate.move_limit { <li class="slot" aria-hidden="true"></li> }
    </ol>
    <div class="places">
      for place in 0..=slate.moves.size {
        <button
          class="plain"
          tabindex="-1"
          aria-label="Put the cursor {place_name(place)}"
          aria-current={place == slate.cursor}
          on.click={writing.place_cursor(place)}
        ></button>
      }
    </div>
    <p class="sr-only" role="status">"The cursor is {place_name(slate.cursor)}."</p>
  </div>
}

fn place_name(place: Int) -> Text {
  move = game.slate.moves.get(place - 1) else return "at the start"
  "after move {place}, {move.label}"
}
