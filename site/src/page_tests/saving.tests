import test_tabs { css, wait }
import ../test_helpers/playing {
  current_tiles, current_title, fish, flag, give_up, notebook, open_game, open_trick, play,
  type_moves,
}
import ../test_helpers/storing { spoil_saves }

with test_tabs

// trick.tests pins the deal as native code, and the page deals in JavaScript.
test "an address names the same routine in the browser, up to the largest number" {
  for (code, routine) in [
    ("rehearsal-0", "Step right, Header, Spin"),
    ("matinee-999999", "Bow, Step right, Spin, Bow"),
    ("gala-2147483648", "Header, Step left, Bow, Spin, Header, Bow"),
    ("gala-4294967295", "Step left, Bow, Spin, Step right, Spin, Header"),
  ] {
    tab = open_trick(code)
    give_up(tab)
    expect tab.address() == "/?trick={code}" and tab.texts(css(".comparison p")) == [routine]
    tab.close()
  }
}

test "a reload keeps the notebook, the standard and the try in hand" {
  tab = open_game()
  play(tab, "SLTRSB")
  tab.reload()
  expect notebook(tab) == ["Try 1 · wanted 1 · 2 barks"]
  expect current_tiles(tab) == ["Step right", "Spin", "Bow, bark"]
  expect flag(tab) == "2 of 4"
}

test "a try that was ending at the reload still ends" {
  tab = open_game()
  play(tab, "SLB")
  type_moves(tab, "H")
  wait(400ms)
  tab.reload()
  expect current_tiles(tab).size == 4
  wait(2s)
  expect notebook(tab) == ["Try 1 · wanted 1 · the whole trick!"]
}

test "coming back resumes an unfinished lesson, and deals a new trick after a finished one" {
  tab = open_game()
  play(tab, "ST")
  tab.visit("/")
  expect tab.address() == "/?trick=matinee-12" and current_title(tab) == "Try 2"
  give_up(tab)
  tab.reload()
  expect tab.is_visible("Untamed after 1 try")
  tab.visit("/")
  expect tab.address() != "/?trick=matinee-12" and current_title(tab) == "Try 1"
}

test "two tabs can each work on a trick at once" {
  (first, second) = (open_game(), open_trick("gala-1"))
  type_moves(first, "RS")
  type_moves(second, "HH")
  wait(2s)
  first.reload()
  second.reload()
  expect current_tiles(first) == ["Step right", "Spin, bark"]
  expect current_tiles(second) == ["Header, bark", "Header, bark"]
}

test "saved text that can't be read doesn't stop the game" {
  tab = open_game()
  play(tab, "R")
  tab.store(:local, "lessons", `{"entries": 7}`)
  spoil_saves(tab, `{"entries": 7}`)
  tab.reload()
  play(tab, "S")
  expect current_tiles(tab) == ["Spin, bark"]
}

test "one trick's damaged save costs no other trick its lesson" {
  set_time_limit(120s)
  (other, damaged) = (open_game(), open_trick("gala-1"))
  play(other, "RSBT")
  play(damaged, "HST")
  [key] =
    damaged.stored_keys(:local).filter(it => it.ends_with("/gala-1")) else panic("not one save")
  text = damaged.stored(:local, key) else ""
  damaged.store(:local, key, text[..text.size - 5])
  for tab in [other, damaged] { tab.reload() }
  expect current_title(damaged) == "Try 1" and current_tiles(damaged) == []
  expect fish(damaged) == "0 fish" and flag(damaged) == "1 of 6"
  expect notebook(other) == ["Try 1 · wanted 1 · 2 barks"]
  expect fish(other) == "2 fish" and flag(other) == "2 of 4"
}

test "the game goes on when nothing can be saved" {
  tab = open_game()
  tab.set_storage_full(true)
  play(tab, "SLTSL")
  expect current_title(tab) == "Try 2" and current_tiles(tab) == ["Spin", "Step left, bark"]
  expect notebook(tab) == ["Try 1 · wanted 1 · 2 barks"] and fish(tab) == "3 fish"
}
