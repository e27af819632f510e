// Nothing that's done in one trick undoes anything in another, even at the same instant.
import random
import test_tabs { BrowserTab, css, wait }
import ../test_helpers/playing {
  current_tiles, give_up, is_slate_open, new_trick, open_game, open_trick, play, slate, type_moves,
  write,
}
import ../test_helpers/storing { hear_each_other, stored_in }

with test_tabs

type Step = move | whole_try | ask | write | clear | choose | give_up

fn Step.take_in(self, tab: BrowserTab) {
  if not tab.is_visible("Give up") { return new_trick(tab, "Gala") }
  match self {
    :move => play(tab, "H")
    :whole_try => play(tab, "SHT")
    :ask => play(tab, "SHTE")
    :write => write(tab, "B")
    :clear => {
      write(tab, "")
      tab.click("Clear")
    }
    :choose => new_trick(tab, "Gala")
    :give_up => give_up(tab)
  }

  if is_slate_open(tab) { tab.click("Slate") }
}

// The lesson and its slate.
fn shown_in(tab: BrowserTab) -> List<Text> {
  shown = tab.texts(css(".fish, .controls, .panel, .comparison"))
  if not tab.is_visible("Give up") { return shown }
  tab.click("Slate")
  written = slate(tab)
  tab.click("Slate")
  shown + [written]
}

// The first tab's trick is the one that the second tab's save would drop, had it stayed as it was.
type Start = nothing_saved | only_chosen | oldest_of_twelve

test "whatever two tabs do in different tricks at the same instant, each keeps all of it" {
  set_time_limit(120s)
  (start, seed) = (each(Start.all), each(0..2))
  tabs = [
    open_trick("matinee-12", browser: "first", frame_rate: 1),
    open_trick("gala-1", browser: "second", frame_rate: 1),
  ]
  match start {
    :nothing_saved => {}
    :only_chosen => new_trick(tabs[0], "Matinee")
    :oldest_of_twelve => {
      for number in reverse 1..=12 {
        tabs[0].visit("/?trick=matinee-{number}")
        write(tabs[0], "S")
      }

      tabs[0].visit("/?trick=matinee-12")
    }
  }

  hear_each_other(tabs[0], tabs[1], Map())
  var rng = random.new(10 * Int(start) + seed)
  for round in 0..4 {
    agreed = stored_in(tabs[0])
    for tab in tabs {
      // Each starts by playing, so that there's something to lose.
      Step.all[rng.below(if round == 0 { 4 } else { Step.all.size })].take_in(tab)
    }

    before = tabs.map(shown_in)
    later = rng.below(2)
    hear_each_other(tabs[1 - later], tabs[later], agreed)
    expect tabs.map(shown_in) == before
    for tab in tabs { tab.reload() }
    expect tabs.map(shown_in) == before
  }
}

test "two tabs can each work on a trick at once" {
  (first, second) = (open_game(), open_trick("gala-1"))
  type_moves(first, "RS")
  type_moves(second, "HH")
  wait(2s)
  first.reload()
  second.reload()
  expect current_tiles(first) == ["Step right", "Spin, bark"]
  expect current_tiles(second) == ["Header, bark", "Header, bark"]
}
