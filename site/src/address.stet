// The page's address names its trick, so that it can be shared.
import router
import ./saved
import ./trick { Level, Trick, from_code }

pub fn named_trick() -> Trick? { from_code(try router.query("trick")) }

pub fn is_damaged() -> Bool { router.query("trick") is not none and named_trick() is none }

pub fn opening_trick() -> Trick {
  named_trick() else saved.diary.unfinished() else random_trick(:matinee)
}

pub fn random_trick(level: Level) -> Trick { Trick { level, number: u32(Random.below(1_000_000)) } }
