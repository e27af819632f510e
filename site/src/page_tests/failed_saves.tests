// Saves that fail, and saves that are lost or can't be read.
import test_tabs { BrowserTab, wait }
import ../test_helpers/lessons { matinee }
import ../test_helpers/playing {
  current_tiles, current_title, fish, flag, new_trick, notebook, open_game, open_trick, play,
  reopened, type_moves, write,
}
import ../test_helpers/storing { diary_in, save_elsewhere, saved_after, spoil_saves }
import ../trick { Trick }

with test_tabs

const save_notice = "Your changes couldn't be saved on this device."

test "the game goes on when nothing can be saved" {
  tab = open_game()
  tab.set_storage_full(true)
  play(tab, "SLTSL")
  expect current_title(tab) == "Try 2" and current_tiles(tab) == ["Spin", "Step left, bark"]
  expect notebook(tab) == ["Try 1 · wanted 1 · 2 barks"] and fish(tab) == "3 fish"
}

test "a tab that couldn't save keeps what it has, and doesn't save over another's tries" {
  tab = open_game()
  tab.set_storage_full(true)
  play(tab, "SLT")
  tab.set_storage_full(false)
  save_elsewhere(tab, matinee, saved_after(["B"]))
  play(tab, "S")
  expect notebook(tab) == ["Try 1 · wanted 1 · 2 barks"] and current_tiles(tab) == ["Spin"]
  expect diary_in(tab) == saved_after(["B"]) and tab.is_visible(save_notice)
}

test "a tab that couldn't save says so until it has, and then all of its tricks are saved" {
  set_time_limit(120s)
  (tab, has_other_saved) = (open_game(), each(false, true))
  play(tab, "S")
  tab.set_storage_full(true)
  play(tab, "LT")
  new_trick(tab, "Gala")
  wait(1m)
  expect tab.is_visible(save_notice)
  tab.set_storage_full(false)
  if has_other_saved { play(open_trick("gala-1"), "H") }
  play(tab, "R")
  expect tab.is_visible(save_notice) == has_other_saved
  tab.reload()
  expect current_tiles(tab).size == if has_other_saved { 0 } else { 1 }
  tab.back()
  expect current_title(tab) == if has_other_saved { "Try 1" } else { "Try 2" }
}

test "an edit that couldn't be saved is kept, and is saved with a later move" {
  tab = open_game()
  write(tab, "S")
  tab.set_storage_full(true)
  type_moves(tab, "B")
  tab.click("Slate")
  play(tab, "R")
  expect reopened(tab) == "SB|"
  tab.click("Slate")
  tab.set_storage_full(false)
  play(tab, "R")
  tab.reload()
  expect reopened(tab) == "SB|" and current_tiles(tab).size == 2
}

test "Back returns to a lesson that couldn't be saved, or that the diary has lost" {
  (tab, is_full) = (open_trick("gala-1"), each(true, false))
  tab.set_storage_full(is_full)
  play(tab, "HSTH")
  new_trick(tab, "Matinee")
  if not is_full { spoil_saves(tab, `{"entries": []}`) }
  tab.back()
  expect current_title(tab) == "Try 2" and current_tiles(tab) == ["Header"]
}

test "saved text that can't be read doesn't stop the game" {
  tab = open_game()
  play(tab, "R")
  tab.store(:local, "lessons", `{"entries": 7}`)
  spoil_saves(tab, `{"entries": 7}`)
  tab.reload()
  play(tab, "S")
  expect current_tiles(tab) == ["Spin, bark"]
}

test "one trick's damaged save costs no other trick its lesson" {
  set_time_limit(120s)
  (other, damaged) = (open_game(), open_trick("gala-1"))
  play(other, "RSBT")
  play(damaged, "HST")
  [key] =
    damaged.stored_keys(:local).filter(it => it.ends_with("/gala-1")) else panic("not one save")
  text = damaged.stored(:local, key) else ""
  damaged.store(:local, key, text[..text.size - 5])
  for tab in [other, damaged] { tab.reload() }
  expect current_title(damaged) == "Try 1" and current_tiles(damaged) == []
  expect fish(damaged) == "0 fish" and flag(damaged) == "1 of 6"
  expect notebook(other) == ["Try 1 · wanted 1 · 2 barks"]
  expect fish(other) == "2 fish" and flag(other) == "2 of 4"
}

fn save_twelve_others(tab: BrowserTab) {
  var diary = diary_in(tab)
  for number in 0..12 {
    trick = Trick { level: :gala, number: u32(number) }
    var lesson = diary.lesson_for(trick)
    lesson.give_up()
    diary.record(trick, lesson)
    save_elsewhere(tab, trick, diary)
  }

  expect not diary_in(tab).knows(matinee)
}

test "a tab keeps a lesson that's no longer saved, and saves it at its next move" {
  set_time_limit(120s)
  (tab, loss) = (open_game(), each("removed", "unreadable", "dropped", "chosen afresh"))
  play(tab, "SLT")
  type_moves(tab, "S")
  match loss {
    "removed" => spoil_saves(tab, none)
    "unreadable" => spoil_saves(tab, `{"entries": 7}`)
    "dropped" => save_twelve_others(tab)
    else => save_elsewhere(tab, matinee, saved_after([]))
  }

  expect notebook(tab) == ["Try 1 · wanted 1 · 2 barks"]
  wait(1s)
  tab.reload()
  expect notebook(tab) == ["Try 1 · wanted 1 · 2 barks"] and current_tiles(tab) == ["Spin"]
}

test "a tab keeps a slate that's no longer saved, and saves it with the lesson at its next step" {
  set_time_limit(120s)
  (tab, saved, edits) = (open_game(), each(`{"entries": 7}`, `{"entries": []}`), each(false, true))
  play(tab, "ST")
  write(tab, "BH")
  new_trick(tab, "Gala")
  spoil_saves(tab, saved)
  tab.back()
  if edits { write(tab, "L") } else { play(tab, "L") }
  tab.reload()
  expect notebook(tab) == ["Try 1 · wanted 1 · 1 bark"]
  expect reopened(tab) == if edits { "BHL|" } else { "BH|" }
}

test "writing in a fresh tab doesn't take a lost lesson from the tab that kept it" {
  first = open_game()
  play(first, "ST")
  spoil_saves(first, none)
  second = open_game()
  second.click("Slate")
  type_moves(first, "SL")
  type_moves(second, "B")
  wait(2s)
  for tab in [first, second] {
    expect notebook(tab) == ["Try 1 · wanted 1 · 1 bark"] and current_tiles(tab).size == 2
  }

  expect reopened(first) == "B|"
}
