import test_tabs { css, wait }
import ./playing { current_tiles, open_game, play, type_moves }

with test_tabs

test "the buttons and the keys make the same five moves" {
  tab = open_game()
  for label in ["Header", "Bow", "Step right", "Step left", "Spin"] { tab.click(label) }
  wait(3s)
  expect current_tiles(tab) == ["Header, bark", "Bow", "Step right", "Step left", "Spin"]
  tab.click("Ta-da!")
  play(tab, "HBRLS")
  expect tab.is_visible("Try 2")
  expect current_tiles(tab) == ["Header, bark", "Bow", "Step right", "Step left", "Spin"]
}

test "she barks when the move is made, and not when its key is pressed" {
  tab = open_game()
  type_moves(tab, "RS")
  expect current_tiles(tab) == ["Step right, coming up", "Spin, coming up"]
  wait(700ms)
  expect current_tiles(tab) == ["Step right", "Spin, coming up"]
  wait(300ms)
  expect current_tiles(tab) == ["Step right", "Spin, bark"]
}

test "a full try ends by itself, and moves past the limit don't spill into the next" {
  tab = open_game()
  type_moves(tab, "RRRRRRRRSS")
  expect current_tiles(tab).size == 8 and tab.attribute("Spin", "aria-disabled") == "true"
  wait(6s)
  expect tab.is_visible("Try 2") and current_tiles(tab) == []
}

test "the whole trick ends a try, and the next can be typed ahead" {
  tab = open_game()
  play(tab, "SLBHRRTR")
  expect tab.is_visible("Try 2") and current_tiles(tab) == ["Step right"]
}

test "Ta-da does nothing before a move, and ends one try when it's pressed twice" {
  tab = open_game()
  play(tab, "T")
  expect tab.is_visible("Try 1")
  play(tab, "RTT")
  expect tab.is_visible("Try 2")
}

test "the narration follows her barks and her standard" {
  tab = open_game()
  for (moves, words) in [
    ("", "She has a secret trick of 4 moves. Try anything, and listen for a bark."),
    ("R", "She's watching. Add more moves, or finish with Ta-da."),
    ("S", "Arf! That move got you closer."),
    ("R", "She's still watching. Add more, or finish with Ta-da."),
    ("T", "She liked that. Do it again, with something new before, between or after."),
    ("ST", "You're improving, so she raises her standard. She wants 2 of her moves in order."),
    ("STST", "Not a sound. She wants 2 of her moves in order."),
    ("ST", "She takes pity, and lowers her standard. Any one of her moves will do."),
    ("SLBH", "That had her whole trick in it! Do it again, to show it was no fluke."),
  ] {
    play(tab, moves)
    expect tab.texts(css(".narration")) == [words]
  }

  expect tab.texts(css(".fish")) == ["6 fish"]
}
