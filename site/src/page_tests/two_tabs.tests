// Tabs with the same trick share one lesson.
import random
import test_tabs { BrowserTab, wait }
import ../diary { Diary }
import ../lesson { Lesson }
import ../moves { Move }
import ../test_helpers/lessons { initials_of, lesson_after, matinee }
import ../test_helpers/playing {
  current_tiles, current_title, fish, flag, give_up, notebook, open_game, open_trick, play,
  type_moves,
}
import ../test_helpers/storing { save_elsewhere, saved_after, stored_in }
import ../trick { Trick }

with test_tabs

test "a key in a forgotten tab doesn't erase a win" {
  (first, forgotten) = (open_game(), open_game())
  for moves in ["RST", "SLBH", "SLBH"] { play(first, moves) }
  expect forgotten.is_visible("Trained in 3 tries!") and fish(forgotten) == "8 fish"
  play(forgotten, "R")
  for tab in [first, forgotten] {
    tab.reload()
    expect tab.is_visible("Trained in 3 tries!") and fish(tab) == "8 fish"
  }
}

test "giving up in a forgotten tab keeps the tries that another has made" {
  (first, forgotten) = (open_game(), open_game())
  play(first, "SLTS")
  give_up(forgotten)
  wait(1s)
  for tab in [first, forgotten] {
    tab.reload()
    expect tab.is_visible("Untamed after 2 tries") and fish(tab) == "2 fish"
  }
}

test "a tab shows what another has saved, and its next move goes on from there" {
  (first, second) = (open_game(), open_game())
  play(first, "SLTS")
  expect current_title(second) == "Try 2" and current_tiles(second) == ["Spin"]
  expect flag(second) == "2 of 4" and fish(second) == "2 fish"
  play(second, "LBT")
  for tab in [first, second] {
    expect notebook(tab) == ["Try 2 · wanted 2 · 2 barks", "Try 1 · wanted 1 · 2 barks"]
    expect flag(tab) == "3 of 4" and fish(tab) == "4 fish"
  }
}

test "a try that ends by itself is finished once, and a tab with another trick isn't touched" {
  set_time_limit(120s)
  (first, second, other) = (open_game(), open_game(), open_trick("gala-1"))
  play(first, "SLBH")
  wait(3s)
  for tab in [first, second] {
    expect notebook(tab) == ["Try 1 · wanted 1 · the whole trick!"]
    expect current_title(tab) == "Try 2" and flag(tab) == "2 of 4" and fish(tab) == "4 fish"
  }

  expect current_title(other) == "Try 1" and current_tiles(other) == []
  second.click("Give up")
  play(first, "SLBH")
  expect not second.is_visible("Give up on this trick?")
  for tab in [first, second] {
    expect tab.is_visible("Trained in 2 tries!") and fish(tab) == "7 fish"
  }
}

test "a try that was ending when its tab was closed is finished once by those that follow" {
  (first, second, third) = (open_game(), open_game(), open_game())
  play(first, "SLB")
  type_moves(first, "H")
  wait(400ms)
  first.close()
  expect current_tiles(second).size == 4
  wait(2s)
  for tab in [second, third] {
    expect notebook(tab) == ["Try 1 · wanted 1 · the whole trick!"] and flag(tab) == "2 of 4"
  }
}

test "a tab that follows doesn't cut in on one that has the next try typed ahead" {
  (first, second) = (open_game(), open_game())
  play(first, "RSLBHTRRRRRRRRTSL")
  for tab in [first, second] {
    expect current_title(tab) == "Try 3" and current_tiles(tab) == ["Spin", "Step left, bark"]
  }
}

test "a tab that follows drops the moves that it had waiting" {
  (first, second) = (open_game(), open_game())
  type_moves(first, "S")
  wait(200ms)
  type_moves(second, "HHH")
  wait(3s)
  for tab in [first, second] { expect current_tiles(tab) == ["Spin, bark"] }
}

test "of two moves at the same instant one is kept, and the tabs agree" {
  (first, second) = (open_game(), open_game())
  type_moves(first, "S")
  type_moves(second, "H")
  wait(2s)
  expect current_tiles(first) == current_tiles(second)
  expect current_tiles(first) == ["Spin, bark"] or current_tiles(first) == ["Header, bark"]
}

test "a tab whose move was saved over at the same instant goes by what's saved" {
  tab = open_game()
  play(tab, "STL")
  save_elsewhere(tab, matinee, saved_after(["S"]))
  expect current_title(tab) == "Try 2" and current_tiles(tab) == []
}

test "a tab that missed a save goes on from it at its next key" {
  tab = open_game()
  save_elsewhere(tab, matinee, saved_after(["SL"]), is_heard: false)
  play(tab, "B")
  expect notebook(tab) == ["Try 1 · wanted 1 · 2 barks"] and current_tiles(tab) == ["Bow"]
}

test "tabs share a request to go easier" {
  (first, second) = (open_game(), open_game())
  play(first, "RSBT")
  second.click("Go easier")
  expect flag(first) == "1 of 4" and flag(second) == "1 of 4"
  play(first, "HT")
  for tab in [first, second] { expect notebook(tab)[0] == "Try 2 · wanted 1 · 1 bark" }
}

test "a request races a try's first move, and whichever is saved first stands" {
  (first, second, has_landed) = (open_game(), open_game(), each(false, true))
  play(first, "RSBT")
  type_moves(first, "H")
  wait(if has_landed { 400ms } else { 100ms })
  play(second, "E")
  for tab in [first, second] {
    expect flag(tab) == if has_landed { "2 of 4" } else { "1 of 4" }
    expect current_tiles(tab).join("") == if has_landed { "Header" } else { "" }
  }
}

test "a tab that missed a request goes on from it, whatever it does next" {
  set_time_limit(120s)
  (tab, step) = (open_game(), each("H", "E"))
  play(tab, "SLBTSLBT")
  save_elsewhere(tab, matinee, saved_after(["SLB", "SLB", "E"]), is_heard: false)
  play(tab, step)
  tab.reload()
  expect flag(tab) == if step == "E" { "1 of 4" } else { "2 of 4" }
  expect current_tiles(tab).size == if step == "E" { 0 } else { 1 }
}

test "a tab that missed a try's first move can't lower the standard that it's held to" {
  tab = open_game()
  play(tab, "SLT")
  var diary = Diary(), lesson = lesson_after("SLBH", ["SL"])
  lesson.replay([:header])
  diary.record(matinee, lesson)
  save_elsewhere(tab, matinee, diary, is_heard: false)
  before = stored_in(tab)
  play(tab, "E")
  expect flag(tab) == "2 of 4" and current_tiles(tab) == ["Header"]
  expect stored_in(tab) == before
}

test "a tab that missed a win can't spoil it, even in the middle of a step" {
  set_time_limit(120s)
  (tab, step, win) = (open_game(), each("B", "T", "give up"), saved_after(["SLBH", "SLBH"]))
  play(tab, "R")
  if step == "give up" { tab.click("Give up") } else { type_moves(tab, step) }
  save_elsewhere(tab, matinee, win, is_heard: false)
  before = stored_in(tab)
  if step == "give up" { tab.click("Show me") }
  wait(2s)
  expect tab.is_visible("Trained in 2 tries!") and stored_in(tab) == before
}

fn expect_shown(tab: BrowserTab, lesson: Lesson) {
  expect fish(tab) == "{lesson.fish()} fish"
  tries = lesson.finished.size.with_noun("try", "tries")
  match lesson.status {
    :mastered => expect tab.is_visible("Trained in {tries}!")
    :given_up => expect tab.is_visible("Untamed after {tries}")
    :learning => {
      expect current_title(tab) == "Try {lesson.finished.size + 1}"
      expect current_tiles(tab).map(tile => tile.replace(", bark", ""))
        == lesson.current.moves.map(move => "{move.label}")
    }
  }
}

// `skill` in every four moves are the next of her routine, so that the better players master it.
test "whichever tab each step is taken in, both show the one lesson that the rules give" {
  set_time_limit(120s)
  (trick, skill) = (Trick { level: :rehearsal, number: 0 }, each(1..=4))
  tabs = [open_trick(trick.code()), open_trick(trick.code())]
  var lesson = Lesson(trick.routine(), trick.level.move_limit), rng = random.new(skill)
  for step in 0..=10 {
    if lesson.status != :learning { break }
    tab = tabs[rng.below(tabs.size)]
    if rng.below(8) == 0 { tab.reload() }
    if step == 10 {
      lesson.give_up()
      give_up(tab)
      wait(1s)
    } else if rng.below(5) == 0 {
      lesson.finish_attempt()
      play(tab, "T")
    } else {
      hers = lesson.routine[lesson.current.progress()]
      move = if rng.below(4) < skill { hers } else { Move.all[rng.below(Move.all.size)] }
      _ = lesson.perform(move)
      if lesson.must_finish() { lesson.finish_attempt() }
      play(tab, initials_of([move]))
    }

    for either in tabs { expect_shown(either, lesson) }
  }
}
