// Writing on the slate, and performing it.
import test_tabs { css, role, wait }
import ../test_helpers/playing {
  current_tiles, current_title, fish, hold_down, is_slate_open, notebook, open_game, open_trick,
  play, slate, type_moves, write,
}

with test_tabs

test "while the slate is open, the buttons and keys write on it and perform nothing" {
  tab = open_game()
  expect tab.attribute("Slate", "aria-expanded") == "false"
    and not tab.is_visible(role(:button, "Perform"))
  write(tab, "SLRBH")
  for label in ["Header", "Step left"] { tab.click(role(:button, label)) }
  wait(5s)
  expect slate(tab) == "SLRBHHL|" and current_tiles(tab) == [] and fish(tab) == "0 fish"
  expect tab.is_visible("Writing on the slate, not performing.")
  expect tab.is_visible(role(:button, "Perform")) and not tab.is_visible(role(:button, "Ta-da!"))
  tab.click("Slate")
  tab.press("backspace")
  play(tab, "S")
  expect current_tiles(tab) == ["Spin, bark"] and tab.is_visible(role(:button, "Ta-da!"))
  tab.click("Slate")
  expect slate(tab) == "SLRBHHL|" and tab.attribute("Slate", "aria-expanded") == "true"
}

test "the keys move the cursor, and remove the move before it" {
  tab = open_game()
  write(tab, "SB")
  for (key, expected) in [
    ("shift+left", "S|B"),
    ("up", "SH|B"),
    ("home", "|SHB"),
    ("backspace", "|SHB"),
    ("shift+left", "|SHB"),
    ("right", "R|SHB"),
    ("shift+right", "RS|HB"),
    ("backspace", "R|HB"),
    ("end", "RHB|"),
    ("shift+right", "RHB|"),
  ] {
    tab.press(key)
    expect slate(tab) == expected
  }
}

test "the buttons do the same, and Clear empties the slate" {
  tab = open_game()
  write(tab, "SBH")
  for (button, expected) in [
    ("Cursor left", "SB|H"),
    ("Backspace", "S|H"),
    ("Put the cursor at the start", "|SH"),
    ("Cursor right", "S|H"),
    ("Put the cursor after move 2, Header", "SH|"),
    ("Clear", "|"),
  ] {
    tab.click(button)
    expect slate(tab) == expected
  }
}

test "a move's key that's held down writes once, and Backspace goes on removing" {
  tab = open_game()
  write(tab, "SBHL")
  for (key, expected) in [("right", "SBHLR|"), ("backspace", "S|")] {
    hold_down(tab, key)
    expect slate(tab) == expected
  }
}

test "a full slate refuses a move and says so, until it's edited" {
  (tab, refusal) = (open_trick("rehearsal-1"), "The slate is full, at 6 moves.")
  write(tab, "BHLSSS")
  expect not tab.is_visible(refusal)
  type_moves(tab, "S")
  expect slate(tab) == "BHLSSS|" and tab.is_visible(refusal)
  tab.press("backspace")
  type_moves(tab, "R")
  expect slate(tab) == "BHLSSR|" and not tab.is_visible(refusal)
  tab.click(role(:button, "Bow"))
  expect slate(tab) == "BHLSSR|" and tab.is_visible(refusal)
}

test "Perform closes the slate and plays it, and leaves the try open and the slate as it was" {
  tab = open_game()
  write(tab, "RS")
  tab.click("Perform")
  expect not is_slate_open(tab)
  play(tab, "B")
  expect current_tiles(tab) == ["Step right", "Spin, bark", "Bow, bark"]
  tab.click("Slate")
  expect slate(tab) == "RS|"
}

test "Perform does nothing with an empty slate, or in the middle of a try" {
  (tab, (made, planned)) = (open_game(), each(("", ""), ("R", "S")))
  play(tab, made)
  write(tab, planned)
  expect tab.attribute("Perform", "aria-disabled") == "true"
  tab.click("Perform")
  play(tab, "T")
  expect is_slate_open(tab) and current_title(tab) == "Try 1"
  expect current_tiles(tab).size == made.size
}

test "the slate opens while moves play, and can be performed as the next try" {
  tab = open_game()
  type_moves(tab, "RST")
  write(tab, "SLT")
  wait(5s)
  expect notebook(tab) == ["Try 1 · wanted 1 · 1 bark"]
  expect current_tiles(tab) == ["Spin, bark", "Step left, bark"]
}

test "editing doesn't alter the moves that are waiting, and those past the whole trick are dropped" {
  tab = open_trick("rehearsal-1")
  write(tab, "BHLSSST")

  // Showing only the moves that will be made would give the trick away.
  expect current_tiles(tab).size == 6
  tab.click("Slate")
  tab.click("Clear")
  wait(5s)
  expect tab.texts(css(".entry .tile")) == ["Bow, bark", "Header, bark", "Step left, bark"]
  expect fish(tab) == "3 fish" and current_title(tab) == "Try 2" and current_tiles(tab) == []
}

test "Repeat still performs while the slate is open" {
  tab = open_game()
  play(tab, "RT")
  write(tab, "B")
  tab.click("Repeat try 1")
  wait(1s)
  expect current_tiles(tab) == ["Step right"] and slate(tab) == "B|"
}

test "Copy to slate replaces the slate and opens it, with the cursor at the end" {
  (tab, stays_open) = (open_game(), each(false, true))
  play(tab, "RSTHT")
  write(tab, "BBB")
  tab.press("home")
  if not stays_open { tab.click("Slate") }
  tab.click("Copy to slate, try 1")
  expect is_slate_open(tab) and slate(tab) == "RS|" and tab.is_focused(css(".slate"))
  tab.press("home")
  tab.click("Copy to slate, try 1")
  wait(2s)
  expect slate(tab) == "RS|" and current_tiles(tab) == []
}

test "a touch puts the cursor at each of the eleven places" {
  set_time_limit(120s)
  (tab, moves) = (open_trick("gala-1", phone: (390, 760)), "LRSBHLRSBH")
  write(tab, moves)
  tiles = tab.bounding_boxes(css(".slate .tile"))
  for place in 0..=10 {
    target = css(".places button:nth-child({place + 1})")
    box = tab.bounding_box(target)
    gap = if place < 10 { tiles[place].x } else { tiles[9].x + tiles[9].width }
    expect box.x + 12.0 < gap < box.x + box.width - 12.0 and box.height >= 44.0
    tab.tap(target)
    expect slate(tab) == "{moves[..place]}|{moves[place..]}"
  }
}
