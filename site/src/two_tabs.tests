// Tabs with the same trick share one lesson.
import test_tabs { css, wait }
import ./playing { open_game, play }

with test_tabs

test "a key in a forgotten tab doesn't erase a win" {
  (first, forgotten) = (open_game(), open_game())
  for moves in ["RST", "SLBH", "SLBH"] { play(first, moves) }
  play(forgotten, "R")
  for tab in [first, forgotten] {
    tab.reload()
    expect tab.is_visible("Trained in 3 tries!") and tab.texts(css(".fish")) == ["8 fish"]
  }
}

test "giving up in a forgotten tab keeps the tries that another has made" {
  (first, forgotten) = (open_game(), open_game())
  play(first, "SLTS")
  playing.give_up(forgotten)
  wait(1s)
  for tab in [first, forgotten] {
    tab.reload()
    expect tab.is_visible("Untamed after 2 tries") and tab.texts(css(".fish")) == ["2 fish"]
  }
}
