import test_tabs { css, wait }
import ../test_helpers/playing { current_tiles, notebook, open_game, play }

with test_tabs

test "the notebook explains the game until it has a try to show" {
  tab = open_game()
  expect tab.count(css(".how")) == 1 and tab.count(css(".entry")) == 0
  play(tab, "RT")
  expect tab.count(css(".how")) == 0 and tab.count(css(".entry")) == 1
}

test "the notebook lists each try with its standard and its barks, newest first" {
  tab = open_game()
  play(tab, "RSBTSTLRHTSLBH")
  expect notebook(tab) == [
    "Try 4 · wanted 2 · the whole trick!",
    "Try 3 · wanted 2 · 1 bark",
    "Try 2 · wanted 2 · silence",
    "Try 1 · wanted 1 · 2 barks",
  ]
  expect tab.texts(css(".entry:nth-child(2) .tile")) == ["Step left", "Step right", "Header, bark"]
  expect tab.texts(css(".entry:last-child .tile")) == ["Step right", "Spin, bark", "Bow, bark"]
}

test "a try can be repeated and added to, but not repeated into the middle of another" {
  tab = open_game()
  play(tab, "RSTHT")
  tab.double_click("Repeat try 1")
  wait(2s)
  tab.click("Repeat try 2")
  play(tab, "B")
  expect current_tiles(tab) == ["Step right", "Spin", "Bow, bark"]
}
