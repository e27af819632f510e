// Whether this tab has the slate open, and what's done with it there. Its moves are in game.stet.
import browser
import ./game
import ./hunches
import ./moves { Move }
import ./roles
import ./scrolling
import ./slate { Edit }
import ./timing

var is_opened = false
var was_refused = false

pub live is_open = @is_opened and not game.is_over
pub live is_refusing = @was_refused and game.slate.is_full()
pub live can_perform = timing.can_repeat and not @written.is_empty()

// Moving the cursor leaves this as it was, so a long notebook isn't checked again.
live written = game.slate.moves
pub live reading = if @is_open { some(hunches.check(@written, game.lesson)) } else { none }

// It's opened for one lesson, and closes when that's left.
task close_on_leaving {
  restart on game.trick, game.is_over

  close()
  window.on_pagehide(_ => close())
}

fn open() {
  roles.catch_up()
  @is_opened = true
  place_cursor(@written.size)
  scrolling.jump_to_desk()
}

fn close() { @is_opened = false }

pub fn toggle() {
  if @is_open { close() } else { open() }
}

pub fn place_cursor(place: Int) {
  @was_refused = false
  game.place_cursor(place)
}

pub fn apply(change: Edit) {
  roles.catch_up()
  is_made = game.edit_slate(change)
  @was_refused = change is :write(_) and not is_made
}

pub fn copy_in(moves: [Move]) {
  apply(:replace(moves))
  Window.focus("slate")
  open()
}

pub fn perform() {
  roles.catch_up()
  if not @can_perform { return }
  close()
  timing.accept(:repeat(@written))
}
