import test_tabs { css, wait }
import ./playing { current_tiles, give_up, open_game, play, type_moves, win_superstitiously }

with test_tabs

test "the trick stays secret until it has been done twice" {
  tab = open_game()
  play(tab, "SLBH")
  expect not tab.is_visible("Her trick")
  play(tab, "SLBH")
  expect tab.is_visible("Her trick") and tab.is_visible("Trained in 2 tries!")
  expect tab.is_visible("4 of her 4 moves, and no flourishes")
  expect tab.has_text(css(".summary"), "No superstitions") and tab.count(css(".belief")) == 0
}

test "the ending shows her trick, the player's version and every superstition" {
  tab = open_game()
  win_superstitiously(tab)
  expect tab.is_visible("Trained in 6 tries!")
  expect tab.texts(css(".hers .tile")) == ["Spin", "Step left", "Bow", "Header"]
  expect tab.texts(css(".yours .tile"))
    == ["Bow, flourish", "Spin", "Step left", "Header, flourish", "Bow", "Header, bark"]
  expect tab.texts(css(".comparison p"))
    == ["Spin, Step left, Bow, Header", "4 of her 4 moves, and 2 flourishes"]
  expect tab.has_text(css(".summary"), "You came to believe in 2 useless flourishes.")
  expect tab.texts(css(".belief h3")) == ["The Lucky Sidestep", "The Lucky Grovel"]
  expect tab.texts(css(".belief p")) == [
    "An extra right step before the spin, in tries 1, 2, 4. Outgrown.",
    "An extra bow before the spin, in tries 4, 5, 6. Believed to the end.",
  ]
}

test "the review gives each try's exact progress, even where she was silent" {
  tab = open_game()
  win_superstitiously(tab)
  tab.click("Every try")
  expect tab.texts(css(".entry p")) == [
    "Try 1 · wanted 1 · got 1",
    "Try 2 · wanted 1 · got 2",
    "Try 3 · wanted 2 · got 1",
    "Try 4 · wanted 2 · got 3",
    "Try 5 · wanted 3 · got 4",
    "Try 6 · wanted 4 · got 4",
  ]
  expect tab.texts(css(".entry:nth-child(3) .tile")) == ["Header", "Header, flourish"]
}

test "giving up shows the best try, and no move that was still waiting" {
  tab = open_game()
  play(tab, "SRBTH")
  type_moves(tab, "SLBH")
  give_up(tab)
  play(tab, "SLBH")
  expect tab.is_visible("Untamed after 2 tries")
  expect tab.texts(css(".yours .tile")) == ["Spin, bark", "Step right, flourish", "Bow, bark"]
  expect tab.is_visible("2 of her 4 moves, and 1 flourish")
}

test "giving up before any move shows just her trick" {
  tab = open_game()
  give_up(tab)
  expect tab.texts(css(".comparison h2")) == ["Her trick"]
}

test "keys make no moves while she asks about giving up, and the try goes on after" {
  tab = open_game()
  play(tab, "S")
  tab.click("Give up")
  type_moves(tab, "H")
  wait(1s)
  tab.click("Keep trying")
  play(tab, "R")
  expect current_tiles(tab) == ["Spin, bark", "Step right"]
}

test "a silent last try doesn't mean that a belief was outgrown" {
  tab = open_game()
  play(tab, "RSTRSTHT")
  give_up(tab)
  expect tab.texts(css(".belief b")) == ["Believed to the end."]
}
