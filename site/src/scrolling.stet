// Scrolls the page to what the player has asked to see.
import browser
import page
import ./layout { mix }
import ./motion { eased }

const glide_time = 300ms
const glide_step = 8ms

// Each runs from the top of one element to the foot of another.
pub table Sight | first: Str  | last: Str {
  top_of_page   | ".masthead" | ".masthead"
  picture       | "canvas"    | "canvas"
  try_in_hand   | "canvas"    | ".ta-da"
}

pub live is_moving = show.running

// The browser's own smooth scrolling takes as long as it likes, and a move has to wait for this.
pub action show(sight: Sight) {
  restart if running

  await next_draw()
  (from, began_at) = (window.scroll_y, Clock.monotonic())
  to = place_for(sight) else return
  if not Window.matches_media("(prefers-reduced-motion: reduce)") {
    loop {
      await sleep(glide_step)
      share = F64((Clock.monotonic() - began_at).ms()) / F64(glide_time.ms())
      if share >= 1.0 { break }
      window.scroll_to(top: mix(from, to, eased(share)))
    }
  }

  window.scroll_to(top: to)
}

// Shows the open slate and its buttons. It doesn't glide as `show` does, because the player is
// about to press them, and any moves that are playing shouldn't wait for it.
pub fn jump_to_desk() { Window.scroll_into_view("desk") }

// The nearest place to the top of the page that shows it all, or none if it's in view already.
fn place_for(sight: Sight) -> F64? {
  (first, last) = (try page.rect(sight.first), try page.rect(sight.last))
  hidden_below = last.y + last.height - F64(Window.size().1)
  if first.y.round() >= 0.0 and hidden_below.round() <= 0.0 { return none }
  max(0.0, window.scroll_y + min(first.y, hidden_below))
}
