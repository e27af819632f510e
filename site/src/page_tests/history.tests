// The browser's Back and Forward go between lessons.
import random
import test_tabs { BrowserTab, css, wait }
import ../test_helpers/playing {
  current_tiles, current_title, fish, flag, give_up, new_trick, notebook, open_trick, play,
  type_moves,
}

with test_tabs

test "Back returns to the lesson that was left, and Forward to the new one" {
  tab = open_trick("gala-1")
  play(tab, "HSTH")
  new_trick(tab, "Matinee")
  play(tab, "B")
  (address, tiles) = (tab.address(), current_tiles(tab))
  tab.back()
  expect tab.address() == "/?trick=gala-1"
  expect current_title(tab) == "Try 2" and current_tiles(tab) == ["Header"]
  expect flag(tab) == "2 of 6" and fish(tab) == "2 fish"
  tab.forward()
  expect tab.address() == address and flag(tab) == "1 of 4"
  expect current_tiles(tab) == tiles and tiles[0].starts_with("Bow")
  tab.click("Give up")
  tab.back()
  expect not tab.is_visible("Give up on this trick?") and current_title(tab) == "Try 2"
  tab.forward()
  expect current_tiles(tab) == tiles
}

test "opening the page adds no step for Back" {
  set_time_limit(120s)
  tab = open_trick("gala-1")
  give_up(tab)
  tab.visit(each("/", "/?trick=matinee-12", "/?trick=gala-3."))
  wait(1s)
  tab.back()
  expect tab.address() == "/?trick=gala-1" and tab.is_visible("Untamed after 0 tries")
}

test "Back from one ending to another starts that one's curtain call" {
  tab = open_trick("gala-1")
  give_up(tab)
  new_trick(tab, "Rehearsal")
  give_up(tab)
  wait(10s)
  tab.back()
  wait(2300ms)
  expect tab.texts(css(".comparison p")) == ["Header, Spin, Step right, Step left, Bow, Header"]
  expect tab.attribute(css("canvas"), "aria-label") == "The curtain call. Header"
}

test "a try that was ending when it was left still ends on Back" {
  tab = open_trick("matinee-12")
  play(tab, "SLB")
  type_moves(tab, "H")
  wait(400ms)
  new_trick(tab, "Gala")
  wait(2s)
  expect current_title(tab) == "Try 1" and current_tiles(tab) == []
  tab.back()
  wait(1s)
  expect notebook(tab) == ["Try 1 · wanted 1 · the whole trick!"]
}

test "Back finds what another tab has done with the lesson meanwhile" {
  (first, second) = (open_trick("gala-1"), open_trick("gala-1"))
  play(first, "H")
  new_trick(first, "Matinee")
  play(second, "ST")
  expect current_title(first) == "Try 1" and current_tiles(first) == []
  first.back()
  expect current_title(first) == "Try 2" and fish(first) == "2 fish"
}

data Visit { address: Text, shown: List<Text> }

fn visit_in(tab: BrowserTab) -> Visit {
  Visit { address: tab.address(), shown: tab.texts(css(".fish, main")) }
}

test "wherever Back and Forward lead, the lesson is as it was left, without its waiting moves" {
  set_time_limit(120s)
  tab = open_trick("gala-1")
  var rng = random.new(each(0..3)), visits = [visit_in(tab)].list(), at = 0
  for _ in 0..10 {
    if tab.is_visible("Give up") {
      play(tab, ["R", "ST", "HB"][rng.below(3)])
      if rng.below(4) == 0 { give_up(tab) }
    }

    if rng.below(6) == 0 { tab.reload() }
    visits[at] = visit_in(tab)
    type_moves(tab, "LL")
    if at + 1 < visits.size and rng.below(2) == 0 {
      tab.forward()
      at += 1
    } else if at > 0 and rng.below(3) > 0 {
      tab.back()
      at -= 1
    } else {
      new_trick(tab, "Gala")
      at += 1
      visits = visits[..at] + [visit_in(tab)]
    }

    wait(2s)
    expect visit_in(tab) == visits[at]
  }
}
