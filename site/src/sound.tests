import test_tabs { BrowserTab, css, wait }
import ./playing { open_game, type_moves }

type Listener {}

Listener is Speakers {
  fn switch_on(self) {}
  fn play(self, _sound: Sound) {}
}

with test_tabs, Speakers = Listener {}

fn heard() -> List<Sound> { Speakers.play.calls.map(call => call.args.sound) }

test "each move has its note, and she's heard after just those that she rewards" {
  tab = open_game()
  playing.play(tab, "RSSLT")
  expect heard() == [:note(:right), :note(:spin), :bark, :note(:spin), :note(:left), :bark, :ta_da]
}

test "Mute silences a whole lesson and its ending, until it's pressed again" {
  tab = open_game()
  tab.click("Mute")
  playing.play(tab, "SLBHTSLBH")
  wait(5s)
  expect tab.is_visible("Trained in 2 tries!") and heard() == []
  tab.click("Watch again")
  tab.click("Mute")
  wait(4s)
  expect heard() == [:note(:spin), :note(:left)]
}

test "mastering the trick is heard" {
  tab = open_game()
  playing.play(tab, "SLBH")
  expect not heard().has(:fanfare)
  playing.play(tab, "SLBH")
  expect heard().count(sound => sound == :fanfare) == 1
}

test "Watch again is heard after a reload" {
  tab = open_game()
  playing.give_up(tab)
  tab.reload()
  tab.click("Watch again")
  wait(6s)
  expect heard() == [:note(:spin), :note(:left), :note(:bow), :note(:header)]
}

// Whatever can start a sound, with the lesson that it needs and the sound that should come first.
table Opener   | earlier: Str | first: Sound {
  move_key     | ""           | :note(:right)
  move_button  | ""           | :note(:right)
  ta_da_key    | "R"          | :ta_da
  ta_da_button | "R"          | :ta_da
  repeat       | "RT"         | :note(:right)
  give_up      | ""           | :note(:spin)
  watch_again  | "SLBHTSLBH"  | :note(:spin)
}

fn Opener.use(self, tab: BrowserTab) {
  match self {
    :move_key => type_moves(tab, "R")
    :move_button => tab.click("Step right")
    :ta_da_key => type_moves(tab, "T")
    :ta_da_button => tab.click("Ta-da!")
    :repeat => tab.click("Repeat try 1")
    :give_up => playing.give_up(tab)
    :watch_again => tab.click("Watch again")
  }
}

// A browser would save up any sound from before the first touch, and play it all at once.
test "a page that has just loaded is quiet, and is heard from whatever is touched first" {
  set_time_limit(120s)
  (tab, opener) = (open_game(), each(Opener.all))
  playing.play(tab, opener.earlier)
  tab.reload()
  before = heard().size
  wait(3s)
  expect heard().size == before
  opener.use(tab)
  wait(3s)
  expect heard().get(before) == opener.first
}

// The listener hears every tab, so a sound from both would be counted twice.
test "a tab that's only following makes no sound, even at the ending, until it's asked to" {
  set_time_limit(120s)
  (first, second) = (open_game(), open_game())
  playing.play(second, "R")
  playing.play(first, "STSLBHTSLBH")
  expect heard().count(sound => sound == :bark) == 8
  expect heard().count(sound => sound == :ta_da) == 3
  expect heard().count(sound => sound == :fanfare) == 1
  first.close()
  before = heard().size
  type_moves(second, "R")
  second.click("Every try")
  wait(20s)
  expect second.is_visible("Trained in 3 tries!") and heard().size == before
  second.click("Watch again")
  wait(3s)
  expect heard()[before..] == [:note(:spin)]
}

test "a tab that was following is heard again from its own next step" {
  set_time_limit(120s)
  (first, second, opener) = (open_game(), open_game(), each(Opener.all))
  playing.play(first, if opener.earlier.is_empty() { "R" } else { opener.earlier })
  first.close()
  before = heard().size
  opener.use(second)
  wait(3s)
  expect heard().get(before) == opener.first
}

test "every click and game key switches the speakers on again, unless they're muted" {
  set_time_limit(120s)
  (tab, opener, mutes) = (open_game(), each(Opener.all), each(false, true))
  playing.play(tab, opener.earlier)
  if mutes { tab.click("Mute") } else { tab.click(css("h1")) }
  before = Speakers.switch_on.calls.size
  opener.use(tab)
  expect (Speakers.switch_on.calls.size > before) == not mutes
}
