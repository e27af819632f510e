// The browser's Back and Forward go between lessons.
import random
import test_tabs { BrowserTab, css, wait }
import ./playing {
  current_tiles, current_title, fish, flag, new_trick, give_up, open_trick, play, type_moves,
}

with test_tabs

test "Back returns to the lesson that was left, and Forward to the new one" {
  tab = open_trick("gala-1")
  play(tab, "HSTH")
  new_trick(tab, "Matinee")
  play(tab, "B")
  (matinee, tiles) = (tab.address(), current_tiles(tab))
  tab.back()
  expect tab.address() == "/?trick=gala-1"
  expect current_title(tab) == "Try 2" and current_tiles(tab) == ["Header"]
  expect flag(tab) == "2 of 6" and fish(tab) == "2 fish"
  tab.forward()
  expect tab.address() == matinee and flag(tab) == "1 of 4"
  expect current_tiles(tab) == tiles and tiles[0].starts_with("Bow")
}

data Visit { address: Text, shown: List<Text> }

fn visit_in(tab: BrowserTab) -> Visit {
  Visit { address: tab.address(), shown: tab.texts(css(".fish, main")) }
}

test "wherever Back and Forward lead, the lesson is as it was left, without its waiting moves" {
  set_time_limit(120s)
  tab = open_trick("gala-1")
  var rng = random.new(each(0..3)), visits = [visit_in(tab)].list(), at = 0
  for _ in 0..10 {
    if tab.is_visible("Give up") {
      play(tab, ["R", "ST", "HB"][rng.below(3)])
      if rng.below(4) == 0 { give_up(tab) }
    }

    if rng.below(6) == 0 { tab.reload() }
    visits[at] = visit_in(tab)
    type_moves(tab, "LL")
    if at + 1 < visits.size and rng.below(2) == 0 {
      tab.forward()
      at += 1
    } else if at > 0 and rng.below(3) > 0 {
      tab.back()
      at -= 1
    } else {
      new_trick(tab, "Gala")
      at += 1
      visits = visits[..at] + [visit_in(tab)]
    }

    wait(2s)
    expect visit_in(tab) == visits[at]
  }
}
