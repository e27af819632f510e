// Goes from one lesson to another, by New trick or by the browser's Back and Forward.
import router
import widgets/toasts
import ./address { named_trick, random_trick }
import ./game
import ./roles
import ./scrolling
import ./timing
import ./trick { Level, Trick }

// The lesson is always in the trick that the address names.
tested claim router.query("trick") == game.trick.code()

// Opening the page adds no step for Back.
task show_address {
  if address.is_damaged() {
    // It stays until it's dismissed, since a link may be opened in the background.
    notice = "That link is damaged, so this isn't the trick that you were sent."
    toasts.show(notice, kind: :warning, duration: 0s)
  }

  router.replace("?trick={game.trick.code()}")
}

task follow_address {
  restart on named_trick()

  if named_trick() is some(named) and named != game.trick { turn_to(named) }
}

pub fn start_new(level: Level) {
  turn_to(random_trick(level))
  router.step("?trick={game.trick.code()}")
  game.save()
  scrolling.show(:top_of_page)
}

// The lesson opens as at a reload, so a try that was ending when it was left still ends.
fn turn_to(next: Trick) {
  roles.catch_up()
  game.switch_to(next)
  roles.reset()
  timing.reset()
  timing.play_cues()
}
