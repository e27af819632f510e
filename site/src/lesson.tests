import random
import ./helpers { lesson_after, spell }
import ./trick { Level, Trick }

test "each try keeps the standard that it began with" {
  lesson = lesson_after("SBHL", ["S", "SB", "R", "R", "R", "S"])
  expect lesson.finished.map(attempt => attempt.standard) == [1, 1, 2, 2, 2, 1]
  expect lesson.fish() == 4
}

test "a hit at her lowest standard counts toward raising it, however long ago it was" {
  expect lesson_after("SBHL", ["S", "R", "R", "R", "R"]).coach.standard == 1
  expect lesson_after("SBHL", ["S", "R", "R", "R", "R", "S"]).coach.standard == 2
}

test "the whole trick has to be done twice, though not twice running" {
  expect lesson_after("SBH", ["SBH"]).status == :learning
  expect lesson_after("SBH", ["SBH", "SB", "SB"]).status == :learning
  expect lesson_after("SBH", ["SBH", "L", "SLBH"]).status == :mastered
}

test "a try takes no moves past its limit, or past the end of the trick" {
  lesson = lesson_after("SBH", ["LLLLLLLLS", "SBHL"])
  expect lesson.finished.map(attempt => attempt.moves) == [spell("LLLLLLLL"), spell("SBH")]
}

test "finishing with no moves isn't a try, so it can't wear her down" {
  lesson = lesson_after("SBH", ["SB", "", "", ""])
  expect lesson.finished.size == 1 and lesson.coach.standard == 2
}

test "giving up keeps the try that was under way, and nothing happens after it" {
  var lesson = lesson_after("SBH", ["L"])
  _ = lesson.perform(:spin)
  lesson.give_up()
  expect not lesson.perform(:bow)
  expect lesson.status == :given_up and lesson.finished.size == 2
}

// Plays as a superstitious person would, who repeats their best try with new moves slipped in,
// and drops an old one when there's no room. They go only by the barks and her standard.
fn tries_to_master(trick: Trick) -> Int {
  var lesson = Lesson(trick.routine(), trick.level.move_limit), rng = random.new(trick.number)
  var ritual = List<Move>(), best = 0
  while lesson.status == :learning and lesson.finished.size < 500 {
    var plan = copy ritual
    if best < lesson.routine.size {
      if plan.size > lesson.move_limit - 2 { _ = plan.remove(rng.below(plan.size)) }
      for _ in 0..min(3, lesson.move_limit - plan.size) {
        plan.insert(rng.below(plan.size + 1), Move.all[rng.below(Move.all.size)])
      }
    }

    for move in plan { _ = lesson.perform(move) }
    reached = lesson.current.standard + lesson.current.barks() - 1
    if lesson.current.is_barked.find_last(true) is some(last) and reached >= best {
      if reached > best or last < ritual.size {
        (ritual, best) = (plan[..last + 1].list(), reached)
      }
    }

    lesson.finish_attempt()
  }

  lesson.finished.size
}

fn typical_tries(level: Level) -> Int {
  List.filled_by(21, number => tries_to_master(Trick { level, number: u32(number) })).sorted()[10]
}

test "blind tinkering masters a typical trick in one sitting, and each level takes longer" {
  (easy, middling, hard) =
    (typical_tries(:rehearsal), typical_tries(:matinee), typical_tries(:gala))
  expect 4 <= easy < middling < hard <= 80
}
