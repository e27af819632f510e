// The keys and buttons that make a try, and how she answers them.
import random
import test_tabs { BrowserTab, wait }
import ../lesson { Lesson }
import ../moves { Move }
import ../test_helpers/lessons { initials_of }
import ../test_helpers/playing {
  current_tiles, current_title, fish, hold_down, narration, open_game, open_trick, pause_at_random,
  play, type_moves,
}
import ../test_helpers/storing { diary_in }
import ../trick { Trick }

with test_tabs

test "the buttons and the keys make the same five moves" {
  tab = open_game()
  for label in ["Header", "Bow", "Step right", "Step left", "Spin"] { tab.click(label) }
  wait(3s)
  expect current_tiles(tab) == ["Header, bark", "Bow", "Step right", "Step left", "Spin"]
  tab.click("Ta-da!")
  play(tab, "HBRLS")
  expect current_title(tab) == "Try 2"
  expect current_tiles(tab) == ["Header, bark", "Bow", "Step right", "Step left", "Spin"]
}

test "she barks when the move is made, and not when its key is pressed" {
  tab = open_game()
  type_moves(tab, "RS")
  expect current_tiles(tab) == ["Step right, coming up", "Spin, coming up"]
  wait(700ms)
  expect current_tiles(tab) == ["Step right", "Spin, coming up"]
  wait(300ms)
  expect current_tiles(tab) == ["Step right", "Spin, bark"]
}

test "a full try ends by itself, and moves past the limit don't spill into the next" {
  tab = open_game()
  type_moves(tab, "RRRRRRRRSS")
  expect current_tiles(tab).size == 8 and tab.attribute("Spin", "aria-disabled") == "true"
  wait(6s)
  expect current_title(tab) == "Try 2" and current_tiles(tab) == []
}

test "the whole trick ends a try, and the next can be typed ahead" {
  tab = open_game()
  play(tab, "SLBHRRTR")
  expect current_title(tab) == "Try 2" and current_tiles(tab) == ["Step right"]
}

test "Ta-da does nothing before a move, and ends one try when it's pressed twice" {
  tab = open_game()
  play(tab, "T")
  expect current_title(tab) == "Try 1"
  play(tab, "RTT")
  expect current_title(tab) == "Try 2"
}

test "the narration follows her barks and her standard" {
  tab = open_game()
  for (moves, words) in [
    ("", "She has a secret trick of 4 moves. Try anything, and listen for a bark."),
    ("R", "She's watching. Add more moves, or finish with Ta-da."),
    ("S", "Arf! That move got you closer."),
    ("R", "She's still watching. Add more, or finish with Ta-da."),
    ("T", "She liked that. Do it again, with something new before, between or after."),
    ("ST", "You're improving, so she raises her standard. She wants 2 of her moves in order."),
    ("STST", "Not a sound. She wants 2 of her moves in order."),
    ("ST", "She takes pity, and lowers her standard. Any one of her moves will do."),
    ("SLBH", "That had her whole trick in it! Do it again, to show it was no fluke."),
  ] {
    play(tab, moves)
    expect narration(tab) == words
  }

  expect fish(tab) == "6 fish"
}

test "a try that's full isn't invited to add more" {
  tab = open_game()
  play(tab, "RRRRRRR")
  type_moves(tab, "R")
  wait(400ms)
  expect tab.attribute("Spin", "aria-disabled") == "true"
  expect narration(tab) == "That's all the moves that a try can hold."
}

test "a key that's held down makes one move" {
  tab = open_game()
  hold_down(tab, "right")
  wait(3s)
  expect current_tiles(tab) == ["Step right"]
}

// Presses keys at random times, and returns the lesson that the rules give for them. `skill` in
// every eight are the next move of her routine, so that the better players master it.
fn play_at_random(tab: BrowserTab, trick: Trick, skill: Int) -> Lesson {
  var lesson = Lesson(trick.routine(), trick.level.move_limit), rng = random.new(skill)
  for _ in 0..16 {
    is_ta_da = rng.below(5) == 0
    if not is_ta_da {
      hers = lesson.routine[lesson.current.progress()]
      move = if rng.below(8) < skill { hers } else { Move.all[rng.below(Move.all.size)] }
      _ = lesson.perform(move)
      type_moves(tab, initials_of([move]))
      pause_at_random(edit rng)
    }

    // A try that ends by itself gets a Ta-da too, since keys before that would be dropped with it.
    if is_ta_da or lesson.must_finish() {
      lesson.finish_attempt()
      type_moves(tab, "T")
      pause_at_random(edit rng)
    }
  }

  wait(15s)
  lesson
}

test "however the keys are timed, the page plays and saves the lesson that the rules give" {
  set_time_limit(120s)
  (trick, skill) = (Trick { level: :rehearsal, number: 0 }, each(0..8))
  tab = open_trick(trick.code())
  expected = play_at_random(tab, trick, skill)
  expect diary_in(tab).lesson_for(trick) == expected
  expect fish(tab) == "{expected.fish()} fish"
  expect tab.is_visible("Her trick") == (expected.status == :mastered)
}
