// The browser's Back and Forward go between lessons.
import test_tabs
import ./playing { current_tiles, current_title, fish, flag, new_trick, open_trick, play }

with test_tabs

test "Back returns to the lesson that was left, and Forward to the new one" {
  tab = open_trick("gala-1")
  play(tab, "HSTH")
  new_trick(tab, "Matinee")
  play(tab, "B")
  (matinee, tiles) = (tab.address(), current_tiles(tab))
  tab.back()
  expect tab.address() == "/?trick=gala-1"
  expect current_title(tab) == "Try 2" and current_tiles(tab) == ["Header"]
  expect flag(tab) == "2 of 6" and fish(tab) == "2 fish"
  tab.forward()
  expect tab.address() == matinee and flag(tab) == "1 of 4"
  expect current_tiles(tab) == tiles and tiles[0].starts_with("Bow")
}
