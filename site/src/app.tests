import test_tabs { css, open_tab, wait }
import ./playing { current_tiles, open_game, play, type_moves }

with test_tabs

test "the canvas shows water in the pool, and a wooden deck around it" {
  tab = open_tab("/")
  wait(100ms)
  box = tab.bounding_box(css("canvas"))
  water = tab.color_at(css("canvas"), box.width * 0.6, box.height * 0.78)
  deck = tab.color_at(css("canvas"), box.width * 0.9, box.height * 0.95)
  expect water.b > water.r + 60 and deck.r > deck.b + 60
}

test "the buttons and the keys make the same five moves" {
  tab = open_game()
  for label in ["Header", "Bow", "Step right", "Step left", "Spin"] { tab.click(label) }
  wait(3s)
  expect current_tiles(tab) == ["Header, bark", "Bow", "Step right", "Step left", "Spin"]
  tab.click("Ta-da!")
  play(tab, "HBRLS")
  expect tab.is_visible("Try 2")
  expect current_tiles(tab) == ["Header, bark", "Bow", "Step right", "Step left", "Spin"]
}

test "she barks when the move is made, and not when its key is pressed" {
  tab = open_game()
  type_moves(tab, "RS")
  expect current_tiles(tab) == ["Step right, coming up", "Spin, coming up"]
  wait(700ms)
  expect current_tiles(tab) == ["Step right", "Spin, coming up"]
  wait(300ms)
  expect current_tiles(tab) == ["Step right", "Spin, bark"]
}

test "a full try ends by itself, and moves past the limit don't spill into the next" {
  tab = open_game()
  type_moves(tab, "RRRRRRRRSS")
  expect current_tiles(tab).size == 8 and tab.attribute("Spin", "aria-disabled") == "true"
  wait(6s)
  expect tab.is_visible("Try 2") and current_tiles(tab) == []
}

test "the whole trick ends a try, and the next can be typed ahead" {
  tab = open_game()
  play(tab, "SLBHRRTR")
  expect tab.is_visible("Try 2") and current_tiles(tab) == ["Step right"]
}

test "Ta-da does nothing before a move, and ends one try when it's pressed twice" {
  tab = open_game()
  play(tab, "T")
  expect tab.is_visible("Try 1")
  play(tab, "RTT")
  expect tab.is_visible("Try 2")
}
