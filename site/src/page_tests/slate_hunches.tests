// What the open slate says, and what it marks in the notebook.
import test_tabs { BrowserTab, css, wait }
import ../test_helpers/playing {
  current_tiles, current_title, finding, fish, open_game, open_trick, play, rewrite, slate,
  type_moves, write,
}

with test_tabs

// Each mark, oldest first, as its try, the tile that it points at and its words.
fn marks(tab: BrowserTab) -> List<Text> {
  var found = List<Text>()
  for number in 1..=tab.count(css(".entry")) {
    entry = ".entry:nth-last-child({number})"
    parts = tab.texts(css("{entry} .clashing, {entry} .clash > :last-child"))
    if not parts.is_empty() { found.push("{number} {parts.join(": ")}") }
  }

  found
}

test "the slate names the tries that rule a hunch out, and the notebook marks them" {
  set_time_limit(120s)
  tab = open_game()
  play(tab, "RSBTHLBTBST")
  first: Text = "1 Step right: She'd have barked here"
  second: Text = "2 Bow, bark: She wouldn't have barked here"
  third: Text = "3 Spin: She'd have barked here"
  cases: List<(Text, Text, List<Text>)> = [
    ("SLBH", "Fits all your tries", []),
    ("SLBB", "Fits all your tries", []),
    ("RLBH", "Ruled out by try 1", [first]),
    ("SBLH", "Ruled out by try 2", [second]),
    ("SLBS", "Ruled out by try 3", [third]),
    ("SLBHH", "A hunch has 4 moves", []),
    ("RBSH", "Ruled out by try 3 and 2 more", [first, second, third]),
  ]
  tab.click("Slate")
  for (moves, words, expected) in cases {
    rewrite(tab, moves)
    expect finding(tab) == words and marks(tab) == expected
  }

  tab.click("Slate")
  expect marks(tab) == [] and finding(tab) == ""
}

test "two lessons with the same notebook say the same, and her real trick looks like any that fits" {
  set_time_limit(120s)
  tabs = [open_trick("matinee-12"), open_trick("matinee-7")]
  for tab in tabs {
    play(tab, "LTLHT")
    tab.click("Slate")
  }

  for moves in ["SLBH", "LHSH", "HLSB"] {
    for tab in tabs { rewrite(tab, moves) }
    expect tabs[0].texts(css("main")) == tabs[1].texts(css("main"))
    for tab in tabs {
      if moves == "HLSB" {
        expect finding(tab) == "Ruled out by try 2"
        expect marks(tab) == ["2 Header, bark: She wouldn't have barked here"]
      } else {
        expect finding(tab) == "Fits all your tries" and marks(tab) == []
      }
    }
  }
}

test "a try counts only once it's finished, and a performed slate is played as it was" {
  set_time_limit(120s)
  tab = open_trick("rehearsal-1")
  write(tab, "T")
  tab.click("Perform")
  expect finding(tab) == "A hunch has 3 moves"
  type_moves(tab, "SHL")
  expect finding(tab) == "No tries to check it against"
  tab.click("Slate")
  play(tab, "S")
  tab.click("Slate")
  tab.click("Perform")
  wait(2s)
  expect finding(tab) == "No tries to check it against" and current_tiles(tab) == ["Spin"]
  tab.click("Slate")
  tab.click("Ta-da!")

  // It's brought up to date while it's open.
  tab.click("Slate")
  expect finding(tab) == "No tries to check it against"
  wait(1s)
  expect finding(tab) == "Ruled out by try 1"
  rewrite(tab, "BHLSSSS")
  expect slate(tab) == "BHLSSS|"
  tab.click("Perform")
  tab.click("Slate")
  tab.click("Clear")
  wait(5s)
  expect tab.texts(css(".entry:first-child .tile"))
    == ["Bow, bark", "Header, bark", "Step left, bark"]
  expect fish(tab) == "3 fish" and current_title(tab) == "Try 3" and current_tiles(tab) == []
}
