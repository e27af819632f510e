// What comes back after a reload or a later visit. failed_saves.tests has what can go wrong.
import test_tabs { wait }
import ../test_helpers/playing {
  current_tiles, current_title, fish, flag, give_up, notebook, open_game, open_trick, play, slate,
  type_moves,
}
import ../test_helpers/storing { old_entry, store_old_diary }

with test_tabs

test "a reload keeps the notebook, the standard and the try in hand" {
  tab = open_game()
  play(tab, "SLTRSB")
  tab.reload()
  expect notebook(tab) == ["Try 1 · wanted 1 · 2 barks"]
  expect current_tiles(tab) == ["Step right", "Spin", "Bow, bark"]
  expect flag(tab) == "2 of 4"
}

test "a try that was ending at the reload still ends" {
  tab = open_game()
  play(tab, "SLB")
  type_moves(tab, "H")
  wait(400ms)
  tab.reload()
  expect current_tiles(tab).size == 4
  wait(2s)
  expect notebook(tab) == ["Try 1 · wanted 1 · the whole trick!"]
}

test "coming back resumes an unfinished lesson, and deals a new trick after a finished one" {
  tab = open_game()
  play(tab, "ST")
  tab.visit("/")
  expect tab.address() == "/?trick=matinee-12" and current_title(tab) == "Try 2"
  give_up(tab)
  tab.reload()
  expect tab.is_visible("Untamed after 1 try")
  tab.visit("/")
  expect tab.address() != "/?trick=matinee-12" and current_title(tab) == "Try 1"
}

test "twelve lessons from before open as they were, and a thirteenth drops only the oldest" {
  set_time_limit(120s)
  tab = open_trick("gala-13", frame_rate: 1)
  var entries: List<Text> = [
    old_entry("gala-2", current: "B", slate_and_asks: ("", "[0]")),
    old_entry("matinee-12", finished: ["SLBH", "SLBH"], slate_and_asks: ("", "[0,0,0]")),
    old_entry("gala-1", finished: ["HS"], slate_and_asks: ("", "[0,1]")),
    old_entry("gala-3", slate_and_asks: ("SB", "[0]")),
  ]
  for number in 4..=11 { entries.push(entries[0].replace("gala-2", "gala-{number}")) }
  store_old_diary(tab, entries, has_cleared: true)
  for is_full in [false, true] {
    tab.visit("/?trick=gala-13")
    if is_full { play(tab, "R") }
    tab.visit("/?trick=matinee-12")
    expect tab.is_visible("Trained in 2 tries!") and fish(tab) == "7 fish"
    tab.visit("/?trick=gala-1")
    expect notebook(tab) == ["Try 1 · wanted 1 · 2 barks"] and flag(tab) == "1 of 6"
    tab.visit("/?trick=gala-3")
    tab.click("Slate")
    expect slate(tab) == "SB|"
    for number in [2, 4, 11] {
      tab.visit("/?trick=gala-{number}")
      expect current_tiles(tab).size == if is_full and number == 2 { 0 } else { 1 }
    }
  }
}
