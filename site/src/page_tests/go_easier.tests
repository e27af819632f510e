// Go easier, which asks her to lower her standard.
import random
import test_tabs { BrowserTab, css, wait }
import ../lesson { Lesson }
import ../test_helpers/lessons { spell }
import ../test_helpers/playing {
  current_tiles, current_title, finding, fish, flag, give_up, hold_down, narration, notebook,
  open_game, open_trick, pause_at_random, play, slate, type_moves, write,
}
import ../test_helpers/storing { diary_in, stored_in }
import ../trick { Trick }

with test_tabs

const asked_for_one = "You asked nicely, so she lowers her standard. Any one of her moves will do."

fn looks_available(tab: BrowserTab) -> Bool {
  tab.attribute("Go easier", "aria-disabled") == "false"
}

test "asking lowers her standard, and costs no fish and no try" {
  tab = open_game()
  play(tab, "RSBT")
  expect flag(tab) == "2 of 4" and looks_available(tab)
  tab.click("Go easier")
  expect flag(tab) == "1 of 4" and narration(tab) == asked_for_one and not looks_available(tab)
  expect notebook(tab) == ["Try 1 · wanted 1 · 2 barks"] and fish(tab) == "2 fish"
  play(tab, "T")
  expect narration(tab) == asked_for_one and current_title(tab) == "Try 2"
  play(tab, "H")
  expect narration(tab) == "Arf! That move got you closer."
  play(tab, "T")
  expect notebook(tab)[0] == "Try 2 · wanted 1 · 1 bark" and flag(tab) == "1 of 4"
  expect narration(tab).starts_with("She liked that.")
  play(tab, "HT")
  expect flag(tab) == "2 of 4"
}

test "at a standard of one it does nothing, and an earlier hit still counts" {
  tab = open_game()
  expect not looks_available(tab)
  play(tab, "ST")
  before = (tab.texts(css("main")), stored_in(tab))
  play(tab, "E")
  tab.click("Go easier")
  expect (tab.texts(css("main")), stored_in(tab)) == before
  play(tab, "ST")
  expect flag(tab) == "2 of 4"
}

test "while the flag says one, she can be asked ahead only after Ta-da on the whole trick" {
  set_time_limit(120s)
  (keys, is_heeded) = each(("SLBHT", true), ("RSLBHRT", true), ("SLBH", false), ("RSBT", false))
  tab = open_game()
  type_moves(tab, keys)
  expect flag(tab) == "1 of 4" and looks_available(tab) == is_heeded
  type_moves(tab, "E")
  wait(6s)
  expect notebook(tab).size == 1 and flag(tab) == if is_heeded { "1 of 4" } else { "2 of 4" }
}

test "with two tries typed ahead, it's the one in hand that has to have the whole trick" {
  set_time_limit(120s)
  (keys, is_heeded) = each(("SLBHTRTE", true), ("RTSLBHTE", false))
  tab = open_game()
  play(tab, keys)
  expect fish(tab) == "4 fish" and flag(tab) == if is_heeded { "1 of 4" } else { "2 of 4" }
  expect notebook(tab)
    == if is_heeded {
      ["Try 2 · wanted 2 · silence", "Try 1 · wanted 1 · the whole trick!"]
    } else {
      ["Try 2 · wanted 1 · the whole trick!", "Try 1 · wanted 1 · silence"]
    }
}

test "a held key asks once, and the lesson comes back from reloads with its standards" {
  set_time_limit(120s)
  tab = open_trick("gala-1")
  for _ in 0..3 { play(tab, "HSRLBT") }
  expect flag(tab) == "4 of 6" and fish(tab) == "12 fish"
  hold_down(tab, "e")
  expect flag(tab) == "3 of 6"
  tab.press("e")
  expect flag(tab) == "2 of 6"
  tab.reload()
  expect flag(tab) == "2 of 6" and narration(tab).starts_with("You asked nicely")
  play(tab, "HSRT")
  expect tab.texts(css(".entry:first-child .tile")) == ["Header", "Spin, bark", "Step right, bark"]
  expect notebook(tab)[0] == "Try 4 · wanted 2 · 2 barks" and flag(tab) == "3 of 6"
  expect tab.is_visible("Go easier")
  give_up(tab)
  tab.reload()
  expect fish(tab) == "14 fish" and not tab.is_visible("Go easier")

  // A move is 16 units high, and the floor is at 106.
  expect tab.attribute(css(".curve polyline"), "points")
    == "16.0,90.0 68.0,90.0 68.0,74.0 120.0,74.0 120.0,58.0 172.0,58.0 172.0,74.0 224.0,74.0"
}

test "Enter that's held down on the button asks once too" {
  tab = open_game()
  play(tab, "SLBTSLBT")
  tab.focus("Go easier")
  hold_down(tab, "enter")
  expect flag(tab) == "2 of 4"
}

test "her count of silences starts again" {
  set_time_limit(120s)
  tab = open_game()
  play(tab, "SLBTSLBTRTRT")
  expect flag(tab) == "3 of 4"
  tab.click("Go easier")
  expect flag(tab) == "2 of 4"
  play(tab, "RTRT")
  expect flag(tab) == "2 of 4"
  play(tab, "RT")
  expect flag(tab) == "1 of 4" and narration(tab).starts_with("She takes pity")
}

test "her count of hits starts again" {
  set_time_limit(120s)
  tab = open_game()
  play(tab, "SLBTSLBTSLBT")
  tab.click("Go easier")
  expect narration(tab)
    == "You asked nicely, so she lowers her standard. She wants 2 of her moves in order."
  play(tab, "SLT")
  expect flag(tab) == "2 of 4"
  play(tab, "SLT")
  expect flag(tab) == "3 of 4"
}

test "asking leaves the open slate with the same moves, cursor, words and mark" {
  (tab, clicks) = (open_game(), each(false, true))
  play(tab, "RSBT")
  write(tab, "RLBH")
  tab.press("shift+left")
  if clicks { tab.click("Go easier") } else { tab.press("e") }
  expect flag(tab) == "1 of 4" and slate(tab) == "RLB|H" and finding(tab) == "Ruled out by try 1"
  expect tab.texts(css(".clashing, .clash > :last-child"))
    == ["Step right", "She'd have barked here"]
}

test "it does nothing in the middle of a try, even one whose first move is still waiting" {
  (tab, pause) = (open_game(), each(0ms, 1s))
  play(tab, "RSBT")
  type_moves(tab, "H")
  wait(pause)
  expect not looks_available(tab)
  tab.press("e")
  tab.click("Go easier")
  expect flag(tab) == "2 of 4"
  play(tab, "T")
  expect notebook(tab)[0] == "Try 2 · wanted 2 · silence" and flag(tab) == "2 of 4"
  expect looks_available(tab)
}

test "a request after Ta-da waits until she has judged that try, and comes before the next" {
  set_time_limit(120s)
  (tab, pause) = (open_game(), each(0ms, 1400ms))
  play(tab, "RSBT")
  type_moves(tab, "SLBT")
  wait(pause)
  expect looks_available(tab)
  type_moves(tab, "EE")
  expect flag(tab) == "2 of 4" and current_title(tab) == "Try 2"
  play(tab, "H")
  wait(3s)
  expect notebook(tab)[0] == "Try 2 · wanted 2 · 2 barks" and flag(tab) == "1 of 4"
  expect current_tiles(tab) == ["Header, bark"]
}

test "a request that's waiting is dropped at a reload, or if its try masters the trick" {
  set_time_limit(120s)
  tab = open_game()
  play(tab, "SLBH")
  type_moves(tab, "RTE")
  tab.reload()
  wait(2s)
  expect flag(tab) == "2 of 4"
  play(tab, "SLBHTE")
  expect tab.is_visible("Trained in 2 tries!") and fish(tab) == "7 fish"
}

test "however requests are timed, the page plays and saves the lesson that the rules give" {
  set_time_limit(120s)
  trick = Trick { level: :gala, number: 1 }
  (tab, follower) = (open_trick(trick.code()), open_trick(trick.code()))
  var lesson = Lesson(trick.routine(), trick.level.move_limit), rng = random.new(each(0..3))
  for key in "HSRTHSRTEHESTEERTHSTERET".bytes.map(it => "{Char(it)}") {
    match key {
      "T" => lesson.finish_attempt()
      // The key does nothing while the flag says one, even if one of these tries will raise it.
      "E" => if flag(tab) != "1 of 6" { lesson.ask() }
      else => lesson.replay(spell(key))
    }

    type_moves(tab, key)
    pause_at_random(edit rng)
  }

  wait(15s)
  expect lesson.finished.any(attempt => attempt.asks > 0)
  expect diary_in(tab).lesson_for(trick) == lesson
  expect fish(tab) == "{lesson.fish()} fish" and flag(tab) == "{lesson.coach.standard} of 6"
  expect follower.texts(css("main")) == tab.texts(css("main")) and flag(follower) == flag(tab)
}
