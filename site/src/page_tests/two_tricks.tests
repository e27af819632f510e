// Nothing that's done in one trick undoes anything in another, even at the same instant.
import random
import test_tabs { BrowserTab, css }
import ../test_helpers/playing {
  current_tiles, fish, flag, give_up, is_slate_open, new_trick, notebook, open_trick, play, slate,
  write,
}
import ../test_helpers/storing { hear_each_other, old_entry, store_old_diary, stored_in }

with test_tabs

type Step = move | whole_try | ask | write | clear | choose | give_up

fn Step.take_in(self, tab: BrowserTab) {
  if not tab.is_visible("Give up") { return new_trick(tab, "Gala") }
  match self {
    :move => play(tab, "H")
    :whole_try => play(tab, "SHT")
    :ask => play(tab, "SHTE")
    :write => write(tab, "B")
    :clear => {
      write(tab, "")
      tab.click("Clear")
    }
    :choose => new_trick(tab, "Gala")
    :give_up => give_up(tab)
  }

  if is_slate_open(tab) { tab.click("Slate") }
}

// The lesson and its slate.
fn shown_in(tab: BrowserTab) -> List<Text> {
  shown = tab.texts(css(".fish, .controls, .panel, .comparison"))
  if not tab.is_visible("Give up") { return shown }
  tab.click("Slate")
  written = slate(tab)
  tab.click("Slate")
  shown + [written]
}

// The first tab's trick is the one that the second tab's save would drop, had it stayed as it was.
type Start = nothing_saved | only_chosen | oldest_of_twelve

test "whatever two tabs do in different tricks at the same instant, each keeps all of it" {
  set_time_limit(120s)
  (start, seed) = (each(Start.all), each(0..2))
  tabs = [
    open_trick("matinee-12", browser: "first", frame_rate: 1),
    open_trick("gala-1", browser: "second", frame_rate: 1),
  ]
  match start {
    :nothing_saved => {}
    :only_chosen => new_trick(tabs[0], "Matinee")
    :oldest_of_twelve => {
      for number in reverse 1..=12 {
        tabs[0].visit("/?trick=matinee-{number}")
        write(tabs[0], "S")
      }

      tabs[0].visit("/?trick=matinee-12")
    }
  }

  hear_each_other(tabs[0], tabs[1], Map())
  var rng = random.new(10 * Int(start) + seed)
  for round in 0..4 {
    agreed = stored_in(tabs[0])
    for tab in tabs {
      // Each starts by playing, so that there's something to lose.
      Step.all[rng.below(if round == 0 { 4 } else { Step.all.size })].take_in(tab)
    }

    before = tabs.map(shown_in)
    later = rng.below(2)
    hear_each_other(tabs[1 - later], tabs[later], agreed)
    expect tabs.map(shown_in) == before
    for tab in tabs { tab.reload() }
    expect tabs.map(shown_in) == before
  }
}

test "twelve lessons from before open as they were, and a thirteenth drops only the oldest" {
  set_time_limit(120s)
  tab = open_trick("gala-13", frame_rate: 1)
  var entries: List<Text> = [
    old_entry("gala-2", current: "B", slate_and_asks: ("", "[0]")),
    old_entry("matinee-12", finished: ["SLBH", "SLBH"], slate_and_asks: ("", "[0,0,0]")),
    old_entry("gala-1", finished: ["HS"], slate_and_asks: ("", "[0,1]")),
    old_entry("gala-3", slate_and_asks: ("SB", "[0]")),
  ]
  for number in 4..=11 { entries.push(entries[0].replace("gala-2", "gala-{number}")) }
  store_old_diary(tab, entries, has_cleared: true)
  for is_full in [false, true] {
    tab.visit("/?trick=gala-13")
    if is_full { play(tab, "R") }
    tab.visit("/?trick=matinee-12")
    expect tab.is_visible("Trained in 2 tries!") and fish(tab) == "7 fish"
    tab.visit("/?trick=gala-1")
    expect notebook(tab) == ["Try 1 · wanted 1 · 2 barks"] and flag(tab) == "1 of 6"
    tab.visit("/?trick=gala-3")
    tab.click("Slate")
    expect slate(tab) == "SB|"
    for number in [2, 4, 11] {
      tab.visit("/?trick=gala-{number}")
      expect current_tiles(tab).size == if is_full and number == 2 { 0 } else { 1 }
    }
  }
}
