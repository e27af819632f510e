// The slate is saved with its lesson, and tabs share it.
import random
import test_tabs { wait }
import ../diary { Diary }
import ../lesson { Lesson }
import ../moves { Move }
import ../test_helpers/lessons { initials_of, lesson_after, matinee, spell }
import ../test_helpers/playing {
  current_tiles, finding, new_trick, notebook, open_game, pause_at_random, play, reopened, slate,
  type_moves, write,
}
import ../test_helpers/storing { diary_in, old_entry, save_elsewhere, store_old_diary }
import ../trick { Trick }

with test_tabs

test "the slate survives a reload, Back and Forward, which close it" {
  tab = open_game()
  write(tab, "SB")
  tab.reload()
  expect reopened(tab) == "SB|"
  new_trick(tab, "Gala")
  expect reopened(tab) == "|"
  type_moves(tab, "H")
  tab.back()
  expect reopened(tab) == "SB|"
  tab.forward()
  expect reopened(tab) == "H|"
  tab.visit("/?trick=matinee-12")
  expect reopened(tab) == "SB|"
}

test "a lesson that was saved before there was a slate opens with its tries and an empty one" {
  tab = open_game()
  store_old_diary(tab, [old_entry("matinee-12", finished: ["S"])], is_heard: false)
  tab.reload()
  expect notebook(tab) == ["Try 1 · wanted 1 · 1 bark"] and reopened(tab) == "|"
}

test "tabs share the slate, each with its own cursor" {
  (first, second) = (open_game(), open_game())
  write(first, "SBH")
  write(second, "")
  second.press("home")
  type_moves(second, "L")
  expect slate(first) == "LSBH|" and slate(second) == "L|SBH"
  first.press("backspace")
  expect slate(first) == "LSB|" and slate(second) == "L|SB"
  first.click("Clear")
  expect slate(second) == "|"
  type_moves(second, "RLBH")
  second.click("Slate")
  play(second, "RT")
  expect slate(first) == "RLBH|" and finding(first) == "Ruled out by try 1"
}

// What another tab would save after writing each of these on the slate in turn.
fn saved_with(slates: List<Text>) -> Diary {
  var diary = Diary()
  for moves in slates {
    diary.record_slate(matinee, spell(moves), lesson_after("SLBH", []))
  }

  diary
}

test "a tab that missed an edit goes on from it, whatever it does next" {
  set_time_limit(120s)
  (tab, step) = (open_game(), each("move", "write", "perform"))
  write(tab, "R")
  if step == "move" { tab.click("Slate") }
  save_elsewhere(tab, matinee, saved_with(["SL"]), is_heard: false)
  play(tab, if step == "perform" { "T" } else { "B" })
  tab.reload()
  expect reopened(tab) == if step == "write" { "SLB|" } else { "SL|" }
  expect current_tiles(tab).join(" ") == match step {
    "move" => "Bow, bark"
    "write" => ""
    else => "Spin, bark Step left, bark"
  }
}

test "a slate that another tab cleared doesn't come back, though its blank lesson was dropped" {
  (tab, has_left) = (open_game(), each(false, true))
  write(tab, "S")
  if has_left { new_trick(tab, "Gala") } else { tab.click("Slate") }
  var diary = saved_with(["S", ""])
  save_elsewhere(tab, matinee, diary, is_heard: false)
  other = Trick { level: :gala, number: 1 }
  diary.record(other, diary.lesson_for(other))
  save_elsewhere(tab, other, diary, is_heard: false)
  if has_left { tab.back() }
  play(tab, "R")
  expect reopened(tab) == "|"
}

test "while one tab plays and another writes, no move and no edit is lost" {
  set_time_limit(120s)
  (player, writer) = (open_game(), open_game())
  var rng = random.new(each(0..3)), lesson = Lesson(matinee.routine(), 8), written = List<Move>()
  writer.click("Slate")
  for _ in 0..3 {
    moves = List.filled_by(3, _ => Move.all[rng.below(Move.all.size)])
    lesson.replay(moves)
    lesson.finish_attempt()
    type_moves(player, "{initials_of(moves)}T")
    for move in moves {
      pause_at_random(edit rng)
      if rng.below(4) == 0 {
        writer.press("backspace")
        _ = written.pop()
      } else {
        type_moves(writer, initials_of([move]))
        if written.size < 8 { written.push(move) }
      }
    }
  }

  wait(10s)
  saved = diary_in(player)
  expect saved.lesson_for(matinee) == lesson and saved.slate_for(matinee) == written
  expect reopened(player) == "{initials_of(written)}|" and slate(writer) == slate(player)
  expect notebook(player).size == 3 and notebook(writer) == notebook(player)
}
