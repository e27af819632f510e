import test_tabs { BrowserTab, becomes_true, css, wait }
import ../test_helpers/playing {
  current_tiles, current_title, fish, give_up, notebook, open_game, open_trick, play, type_moves,
  win_superstitiously, write,
}
import ../test_helpers/storing { old_entry, store_old_diary }

with test_tabs

test "the trick stays secret until it has been done twice" {
  tab = open_game()
  play(tab, "SLBH")
  expect not tab.is_visible("Her trick")
  play(tab, "SLBH")
  expect tab.is_visible("Her trick") and tab.is_visible("Trained in 2 tries!")
  expect tab.is_visible("4 of her 4 moves, and no flourishes")
  expect tab.has_text(css(".summary"), "No superstitions") and tab.count(css(".belief")) == 0
}

test "the ending shows her trick, the player's version and every superstition" {
  tab = open_game()
  win_superstitiously(tab)
  expect tab.is_visible("Trained in 6 tries!")
  expect tab.texts(css(".hers .tile")) == ["Spin", "Step left", "Bow", "Header"]
  expect tab.texts(css(".yours .tile"))
    == ["Bow, flourish", "Spin", "Step left", "Header, flourish", "Bow", "Header, bark"]
  expect tab.texts(css(".comparison p"))
    == ["Spin, Step left, Bow, Header", "4 of her 4 moves, and 2 flourishes"]
  expect tab.has_text(css(".summary"), "You came to believe in 2 useless flourishes.")
  expect tab.texts(css(".belief h3")) == ["The Lucky Sidestep", "The Lucky Grovel"]
  expect tab.texts(css(".belief p")) == [
    "An extra right step before the spin, in tries 1, 2, 4. Outgrown.",
    "An extra bow before the spin, in tries 4, 5, 6. Believed to the end.",
  ]
}

test "the review gives each try's exact progress, even where she was silent" {
  tab = open_game()
  win_superstitiously(tab)
  tab.click("Every try")
  expect notebook(tab) == [
    "Try 1 · wanted 1 · got 1",
    "Try 2 · wanted 1 · got 2",
    "Try 3 · wanted 2 · got 1",
    "Try 4 · wanted 2 · got 3",
    "Try 5 · wanted 3 · got 4",
    "Try 6 · wanted 4 · got 4",
  ]
  expect tab.texts(css(".entry:nth-child(3) .tile")) == ["Header", "Header, flourish"]
}

test "giving up shows the best try, and no move that was still waiting" {
  tab = open_game()
  play(tab, "SRBTH")
  type_moves(tab, "SLBH")
  give_up(tab)
  play(tab, "SLBH")
  expect tab.is_visible("Untamed after 2 tries")
  expect tab.texts(css(".yours .tile")) == ["Spin, bark", "Step right, flourish", "Bow, bark"]
  expect tab.is_visible("2 of her 4 moves, and 1 flourish")
}

test "giving up as the winning try ends still wins" {
  tab = open_game()
  play(tab, "SLBHT")
  type_moves(tab, "SLBH")
  tab.click("Give up")
  expect becomes_true(3s, () => fish(tab) == "7 fish")
  expect current_title(tab) == "Try 2"
  tab.click("Show me")
  for _ in 0..2 {
    expect tab.is_visible("Trained in 2 tries!") and fish(tab) == "7 fish"
    tab.reload()
  }
}

test "twelve silent tries leave no fish and no superstition, and the chart numbers every other one" {
  set_time_limit(120s)
  tab = ending_after("matinee-12", List.filled(12, "R"))
  expect tab.is_visible("Untamed after 12 tries") and fish(tab) == "0 fish"
  expect tab.has_text(css(".summary"), "No superstitions") and tab.count(css(".belief")) == 0
  expect tab.texts(css(".curve rect + text")) == ["2", "4", "6", "8", "10", "12"]
  expect tab.texts(css(".yours + p")) == ["0 of her 4 moves, and 1 flourish"]
}

test "giving up before any move shows just her trick" {
  tab = open_game()
  give_up(tab)
  expect tab.texts(css(".comparison h2")) == ["Her trick"]
}

test "keys make no moves while she asks about giving up, and the try goes on after" {
  tab = open_game()
  play(tab, "S")
  tab.click("Give up")
  type_moves(tab, "H")
  wait(1s)
  tab.click("Keep trying")
  play(tab, "R")
  expect current_tiles(tab) == ["Spin, bark", "Step right"]
}

test "a silent last try doesn't mean that a belief was outgrown" {
  tab = open_game()
  play(tab, "RSTRSTHT")
  give_up(tab)
  expect tab.texts(css(".belief b")) == ["Believed to the end."]
}

test "a belief that's back in the last try wasn't outgrown, though she was silent at it" {
  tab = open_game()
  play(tab, "RSTRSTSLTRST")
  give_up(tab)
  expect tab.texts(css(".belief p"))
    == ["An extra right step before the spin, in tries 1, 2. Believed to the end."]
  expect review(tab).last() == ["Step right, flourish", "Spin"]
}

// Makes these tries in a fresh lesson, and gives up.
fn ending_after(code: Str, tries: List<Text>) -> BrowserTab {
  tab = open_trick(code)
  for moves in tries { play(tab, "{moves}T") }
  give_up(tab)
  tab
}

// The tiles of each try under "Every try".
fn review(tab: BrowserTab) -> List<List<Text>> {
  tab.click("Every try")
  List.filled_by(tab.count(css(".entry")), at => tab.texts(css(".entry:nth-child({at + 1}) .tile")))
}

// In gala-3, a bow and a spin are two of her moves in order, and so are a right step and a spin.
fn expect_lucky_sidestep(tab: BrowserTab) {
  expect tab.texts(css(".hers .tile")) == ["Step right", "Spin", "Bow", "Spin", "Header", "Bow"]
  expect tab.texts(css(".yours .tile")) == ["Bow", "Step right, flourish", "Spin, bark"]
  expect tab.texts(css(".belief h3")) == ["The Lucky Sidestep"]
  expect tab.texts(css(".belief p"))
    == ["An extra right step before the spin, in tries 1, 2. Believed to the end."]
  expect fish(tab) == "3 fish"
  expect review(tab) == [
    ["Bow, bark", "Step right, flourish", "Spin, bark"],
    ["Bow", "Step right, flourish", "Spin, bark"],
  ]
}

test "where either of two moves would have done, the later is the superstition" {
  expect_lucky_sidestep(ending_after("gala-3", ["BRS", "BRS"]))
}

test "a needed move goes by its kind, so a flourish before either of her headers is one belief" {
  tab = ending_after("gala-1", ["LHSR", "HSRLBLH"])
  expect fish(tab) == "8 fish" and tab.texts(css(".belief h3")) == ["The Hopeful Shuffle"]
  expect tab.texts(css(".belief p"))
    == ["An extra left step before the header, in tries 1, 2. Believed to the end."]
}

test "a lesson that was saved earlier is marked by the same rule" {
  tab = open_trick("gala-3")
  store_old_diary(tab, [old_entry("gala-3", finished: ["BRS", "BRS"], is_given_up: true)])
  tab.reload()
  expect_lucky_sidestep(tab)
}

test "two tries that begin alike can have different flourishes, and so no superstition" {
  tab = ending_after("gala-3", ["BRS", "BRSBS"])
  expect tab.has_text(css(".summary"), "No superstitions") and tab.count(css(".belief")) == 0
  expect review(tab) == [
    ["Bow, bark", "Step right, flourish", "Spin, bark"],
    ["Bow, flourish", "Step right", "Spin, bark", "Bow, bark", "Spin, bark"],
  ]
  expect notebook(tab) == ["Try 1 · wanted 1 · got 2", "Try 2 · wanted 2 · got 4"]
}

test "an early move counts even where it stands for a late one of hers" {
  tab = ending_after("matinee-7", ["SLH"])
  expect tab.texts(css(".hers .tile")) == ["Step left", "Header", "Spin", "Header"]
  expect review(tab) == [["Spin, bark", "Step left, flourish", "Header, bark"]]
  expect notebook(tab) == ["Try 1 · wanted 1 · got 2"]
}

test "a move that she barked at is a flourish if an earlier one does as well" {
  tab = ending_after("gala-2", ["SHBS"])
  expect tab.texts(css(".hers .tile")) == ["Header", "Bow", "Spin", "Bow", "Spin", "Header"]
  expect review(tab) == [["Spin, bark", "Header, bark, flourish", "Bow", "Spin, bark"]]
  expect notebook(tab) == ["Try 1 · wanted 1 · got 3"]
}

test "a move that she barked at is a flourish if the full progress can't be reached with it" {
  expect review(ending_after("matinee-12", ["HSL", "SSL"])) == [
    ["Header, bark, flourish", "Spin", "Step left, bark"],
    ["Spin", "Spin, flourish", "Step left, bark"],
  ]
}

test "the slate is shown with its flourishes, and is no try and no superstition" {
  (tab, written) = (open_game(), each("RSHLB", ""))
  play(tab, "RST")
  write(tab, written)
  give_up(tab)
  type_moves(tab, "H")
  tab.press("backspace")
  for _ in 0..2 {
    expect tab.is_visible("Untamed after 1 try") and fish(tab) == "1 fish"
    expect tab.has_text(css(".summary"), "No superstitions") and tab.count(css(".desk")) == 0
    if written.is_empty() {
      expect tab.texts(css(".comparison h2")) == ["Her trick", "Your version"]
    } else {
      expect tab.texts(css(".comparison h2")) == ["Her trick", "Your version", "Your slate"]
      expect tab.texts(css(".last-slate .tile"))
        == ["Step right, flourish", "Spin", "Header, flourish", "Step left", "Bow"]
      expect tab.texts(css(".last-slate + p")) == ["3 of her 4 moves, and 2 flourishes"]
    }

    tab.reload()
  }
}

test "a slate is shown though no try was made, with the moves past her whole trick" {
  tab = open_game()
  write(tab, "SLBHH")
  give_up(tab)
  expect tab.texts(css(".comparison h2")) == ["Her trick", "Your slate"]
  expect tab.texts(css(".last-slate .tile"))
    == ["Spin", "Step left", "Bow", "Header", "Header, flourish"]
  expect tab.is_visible("4 of her 4 moves, and 1 flourish") and fish(tab) == "0 fish"
}
