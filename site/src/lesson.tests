import random
import ./test_helpers/lessons { lesson_after, spell }
import ./trick { Level, Trick }

test "each try keeps the standard that it began with" {
  lesson = lesson_after("SBHL", ["S", "SB", "R", "R", "R", "S"])
  expect lesson.finished.map(attempt => attempt.standard) == [1, 1, 2, 2, 2, 1]
  expect lesson.fish() == 4
}

test "a hit at her lowest standard counts toward raising it, however long ago it was" {
  expect lesson_after("SBHL", ["S", "R", "R", "R", "R"]).coach.standard == 1
  expect lesson_after("SBHL", ["S", "R", "R", "R", "R", "S"]).coach.standard == 2
}

test "the whole trick has to be done twice, though not twice running" {
  expect lesson_after("SBH", ["SBH"]).status == :learning
  expect lesson_after("SBH", ["SBH", "SB", "SB"]).status == :learning
  expect lesson_after("SBH", ["SBH", "L", "SLBH"]).status == :mastered
}

test "a try takes no moves past its limit, or past the end of the trick" {
  lesson = lesson_after("SBH", ["LLLLLLLLS", "SBHL"])
  expect lesson.finished.map(attempt => attempt.moves) == [spell("LLLLLLLL"), spell("SBH")]
}

test "finishing with no moves isn't a try, so it can't wear her down" {
  lesson = lesson_after("SBH", ["SB", "", "", ""])
  expect lesson.finished.size == 1 and lesson.coach.standard == 2
}

test "giving up keeps the try that was under way, and nothing happens after it" {
  var lesson = lesson_after("SBH", ["L"])
  _ = lesson.perform(:spin)
  lesson.give_up()
  expect not lesson.perform(:bow)
  expect lesson.status == :given_up and lesson.finished.size == 2
}

test "asking lowers her standard by one each time, and leaves the finished tries as they were" {
  var lesson = lesson_after("SLBH", ["SLB", "SLB"])
  before = lesson.finished
  for standard in [2, 1, 1] {
    lesson.ask()
    expect lesson.coach.standard == standard and lesson.finished == before and lesson.fish() == 5
  }
}

test "asking does nothing at a standard of one, in the middle of a try or after the ending" {
  var midway = lesson_after("SLBH", ["SL"])
  _ = midway.perform(:right)
  for before in [lesson_after("SLBH", ["S"]), midway, lesson_after("SLBH", ["SLBH", "SLBH"])] {
    var lesson = copy before
    lesson.ask()
    expect lesson == before
  }
}

// A try that gets this far, or none for asking her to go easier.
type Step = Int?

// README's rule as it's worded, which looks back over the tries since the standard last moved.
fn slow_standard(steps: [Step]) -> Int {
  var standard = 1, since = List<Int>()
  for step in steps {
    was = standard
    if step is some(progress) {
      since.push(progress)
      if progress > was or since.count(it => it == was) >= 2 { standard = min(was + 1, 4) }
      if since.last_items(3).count(it => it < was) == 3 { standard = max(was - 1, 1) }
    } else {
      standard = max(was - 1, 1)
    }

    if standard != was { since.clear() }
  }

  standard
}

// Follows these steps, which led to this lesson, with every run of up to `more` others.
fn expect_slow_standards(lesson: Lesson, steps: List<Step>, more: Int) {
  expect lesson.coach.standard == slow_standard(steps)
  if more == 0 { return }
  var asked = lesson
  asked.ask()
  expect_slow_standards(asked, steps + [none], more - 1)
  for progress in 0..4 {
    var tried = lesson
    tried.replay(spell("RSLB")[..progress + 1])
    tried.finish_attempt()
    expect_slow_standards(tried, steps + [some(progress)], more - 1)
  }
}

test "every run of seven tries and requests moves her standard as the rule says" {
  expect_slow_standards(lesson_after("SLBH", []), [], 7)
}

test "a lesson goes on from another only with all its requests, and none after a try had begun" {
  (plain, asked) = (lesson_after("SLBH", ["SL"]), lesson_after("SLBH", ["SL", "E"]))
  var moved = copy plain, moved_after_asking = copy asked
  moved.replay([:right])
  moved_after_asking.replay([:right])
  expect asked.goes_on_from(plain) and moved_after_asking.goes_on_from(asked)
  expect not plain.goes_on_from(asked) and not moved.goes_on_from(asked)
  expect not asked.goes_on_from(moved) and not moved_after_asking.goes_on_from(moved)
}

// Plays as a superstitious person would, who repeats their best try with new moves slipped in,
// and drops an old one when there's no room. They go only by the barks and her standard.
fn tries_to_master(trick: Trick) -> Int {
  var lesson = Lesson(trick.routine(), trick.level.move_limit), rng = random.new(trick.number)
  var ritual = List<Move>(), best = 0
  while lesson.status == :learning and lesson.finished.size < 500 {
    var plan = copy ritual
    if best < lesson.routine.size {
      if plan.size > lesson.move_limit - 2 { _ = plan.remove(rng.below(plan.size)) }
      for _ in 0..min(3, lesson.move_limit - plan.size) {
        plan.insert(rng.below(plan.size + 1), Move.all[rng.below(Move.all.size)])
      }
    }

    for move in plan { _ = lesson.perform(move) }
    reached = lesson.current.standard + lesson.current.barks() - 1
    if lesson.current.is_barked.find_last(true) is some(last) and reached >= best {
      if reached > best or last < ritual.size {
        (ritual, best) = (plan[..last + 1].list(), reached)
      }
    }

    lesson.finish_attempt()
  }

  lesson.finished.size
}

fn typical_tries(level: Level) -> Int {
  List.filled_by(21, number => tries_to_master(Trick { level, number: u32(number) })).sorted()[10]
}

test "blind tinkering masters a typical trick in one sitting, and each level takes longer" {
  (easy, middling, hard) =
    (typical_tries(:rehearsal), typical_tries(:matinee), typical_tries(:gala))
  expect 4 <= easy < middling < hard <= 80
}
