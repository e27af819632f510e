// The page's address names its trick, so that it can be shared, and Back and Forward go between them.
import router
import widgets/toasts
import ./game
import ./saved
import ./scrolling
import ./trick { Level, Trick, from_code }

tested claim router.query("trick") == game.trick.code()

pub fn opening_trick() -> Trick {
  named_trick() else saved.diary.unfinished() else random_trick(:matinee)
}

fn named_trick() -> Trick? { from_code(try router.query("trick")) }

fn random_trick(level: Level) -> Trick { Trick { level, number: u32(Random.below(1_000_000)) } }

// Opening the page adds no step for Back.
task show_address {
  if router.query("trick") is not none and named_trick() is none {
    // It stays until it's dismissed, since a link may be opened in the background.
    notice = "That link is damaged, so this isn't the trick that you were sent."
    toasts.show(notice, kind: :warning, duration: 0s)
  }

  router.replace("?trick={game.trick.code()}")
}

task follow_address {
  restart on named_trick()

  if named_trick() is some(named) and named != game.trick { game.turn_to(named) }
}

pub fn start_new(level: Level) {
  game.turn_to(random_trick(level))
  router.step("?trick={game.trick.code()}")
  game.save()
  scrolling.show(:top_of_page)
}
