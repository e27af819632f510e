import test_tabs { css }
import ../test_helpers/playing { give_up, open_game, play }

with test_tabs

test "the bars are each try's progress, and the line is the standard that it was held to" {
  tab = open_game()
  play(tab, "SLBTHTSBT")
  give_up(tab)

  // A move is 24 units high, and the floor is at 106.
  bars = [1, 2, 3].map(bar => css(".curve rect:nth-of-type({bar})"))
  expect bars.map(bar => tab.attribute(bar, "height") else "") == ["72", "24", "48"]
  expect bars.map(bar => tab.attribute(bar, "y") else "") == ["34", "82", "58"]
  expect bars.map(bar => tab.attribute(bar, "class") == "rewarded") == [true, false, true]
  expect tab.attribute(css(".curve polyline"), "points")
    == "16.0,82.0 68.0,82.0 68.0,58.0 120.0,58.0 120.0,58.0 172.0,58.0"
}

test "there's no chart of no tries" {
  tab = open_game()
  give_up(tab)
  expect tab.count(css(".curve")) == 0
}
