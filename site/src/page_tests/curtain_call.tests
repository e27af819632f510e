import test_tabs { BrowserTab, css, wait }
import ../test_helpers/playing { give_up, open_game, open_trick, play }

with test_tabs

// Each caption of the curtain call stays for this long.
const beat = 1100ms

// The next captions on the canvas, each with the tile that's lit beside it.
fn watch(tab: BrowserTab, beats: Int) -> List<Text> {
  var seen = List<Text>()
  for _ in 0..beats {
    wait(beat)
    label = tab.attribute(css("canvas"), "aria-label") else ""
    caption = label.replace("The curtain call. ", "")
    lit = tab.texts(css(".playing")).map(tile => " [{tile}]").join("")
    seen.push(caption + lit)
  }

  seen
}

test "she performs her trick, and then the player performs theirs" {
  tab = open_game()
  play(tab, "SRB")
  give_up(tab)
  wait(100ms)
  expect watch(tab, 7) == [
    "What she had in mind",
    "Spin [Spin]",
    "Step left [Step left]",
    "Bow [Bow]",
    "Header [Header]",
    "Ta-da!",
    "Ta-da!",
  ]
  expect watch(tab, 7) == [
    "What you did",
    "Spin [Spin, bark]",
    "A needless right step [Step right, flourish]",
    "Bow [Bow, bark]",
    "Ta-da!",
    "Ta-da!",
    "Same time tomorrow?",
  ]
}

test "where either of two moves would have done, the later is the needless one" {
  tab = open_trick("gala-3")
  play(tab, "BRST")
  give_up(tab)
  wait(100ms)
  expect watch(tab, 13).last_items(4) == [
    "What you did",
    "Bow [Bow, bark]",
    "A needless right step [Step right, flourish]",
    "Spin [Spin, bark]",
  ]
}

test "the curtain call can be started again, even in the middle" {
  tab = open_game()
  play(tab, "SLBHTSLBH")
  wait(3s)
  tab.click("Watch again")
  wait(100ms)
  expect watch(tab, 2) == ["What she had in mind", "Spin [Spin]"]
  expect watch(tab, 13).last() == "Good human!"
}
