import test_tabs { BrowserTab, css, wait }
import ./playing { open_game, type_moves }

type Listener {}

Listener is Speakers {
  fn switch_on(self) {}
  fn play(self, _sound: Sound) {}
}

with test_tabs, Speakers = Listener {}

fn heard() -> List<Sound> { Speakers.play.calls.map(call => call.args.sound) }

test "each move has its note, and she's heard after just those that she rewards" {
  tab = open_game()
  playing.play(tab, "RSSLT")
  expect heard() == [:note(:right), :note(:spin), :bark, :note(:spin), :note(:left), :bark, :ta_da]
}

test "Mute silences a whole lesson and its ending, until it's pressed again" {
  tab = open_game()
  tab.click("Mute")
  playing.play(tab, "SLBHTSLBH")
  wait(5s)
  expect tab.is_visible("Trained in 2 tries!") and heard() == []
  tab.click("Watch again")
  tab.click("Mute")
  wait(4s)
  expect heard() == [:note(:spin), :note(:left)]
}

test "mastering the trick is heard" {
  tab = open_game()
  playing.play(tab, "SLBH")
  expect not heard().has(:fanfare)
  playing.play(tab, "SLBH")
  expect heard().count(sound => sound == :fanfare) == 1
}

test "Watch again is heard after a reload" {
  tab = open_game()
  playing.give_up(tab)
  tab.reload()
  tab.click("Watch again")
  wait(6s)
  expect heard() == [:note(:spin), :note(:left), :note(:bow), :note(:header)]
}

// Whatever can start a sound, with the lesson that it needs and the sound that should come first.
table Opener   | earlier: Str | first: Sound {
  move_key     | ""           | :note(:right)
  move_button  | ""           | :note(:right)
  ta_da_key    | "R"          | :ta_da
  ta_da_button | "R"          | :ta_da
  repeat       | "RT"         | :note(:right)
  give_up      | ""           | :note(:spin)
  watch_again  | "SLBHTSLBH"  | :note(:spin)
}

fn Opener.use(self, tab: BrowserTab) {
  match self {
    :move_key => type_moves(tab, "R")
    :move_button => tab.click("Step right")
    :ta_da_key => type_moves(tab, "T")
    :ta_da_button => tab.click("Ta-da!")
    :repeat => tab.click("Repeat try 1")
    :give_up => playing.give_up(tab)
    :watch_again => tab.click("Watch again")
  }
}

// A browser would save up any sound from before the first touch, and play it all at once.
test "a page that has just loaded is quiet, and is heard from whatever is touched first" {
  set_time_limit(120s)
  (tab, opener) = (open_game(), each(Opener.all))
  playing.play(tab, opener.earlier)
  tab.reload()
  before = heard().size
  wait(3s)
  expect heard().size == before
  opener.use(tab)
  wait(3s)
  expect heard().get(before) == opener.first
}

// The listener hears every tab, so a sound from both would be counted twice.
test "a tab that's only following makes no sound, even at the ending, until it's asked to" {
  set_time_limit(120s)
  (first, second) = (open_game(), open_game())
  playing.play(second, "R")
  playing.play(first, "STSLBHTSLBH")
  expect heard().count(sound => sound == :bark) == 8
  expect heard().count(sound => sound == :ta_da) == 3
  expect heard().count(sound => sound == :fanfare) == 1
  first.close()
  before = heard().size
  type_moves(second, "R")
  second.click("Every try")
  wait(20s)
  expect second.is_visible("Trained in 3 tries!") and heard().size == before
  second.click("Watch again")
  wait(3s)
  expect heard()[before..] == [:note(:spin)]
}

test "a tab that was following is heard again from its own next step" {
  set_time_limit(120s)
  (first, second, opener) = (open_game(), open_game(), each(Opener.all))
  playing.play(first, if opener.earlier.is_empty() { "R" } else { opener.earlier })
  first.close()
  before = heard().size
  opener.use(second)
  wait(3s)
  expect heard().get(before) == opener.first
}

test "every click and game key switches the speakers on again, unless they're muted" {
  set_time_limit(120s)
  (tab, opener, mutes) = (open_game(), each(Opener.all), each(false, true))
  playing.play(tab, opener.earlier)
  if mutes { tab.click("Mute") } else { tab.click(css("h1")) }
  before = Speakers.switch_on.calls.size
  opener.use(tab)
  expect (Speakers.switch_on.calls.size > before) == not mutes
}

// Goes round the page with Tab, and presses Enter at this button.
fn press_by_keyboard(tab: BrowserTab, button: Str) {
  for _ in 0..40 {
    if tab.is_focused(button) { return tab.press("enter") }
    tab.press("tab")
  }

  panic("Tab never reached {button}")
}

test "a try is copied, mended in silence and performed twice, by keyboard alone" {
  set_time_limit(120s)
  tab = open_game()
  playing.play(tab, "RSBT")
  before = heard().size
  press_by_keyboard(tab, "Copy to slate, try 1")
  expect playing.finding(tab) == "A hunch has 4 moves"
  for key in ["shift+left", "left"] { tab.press(key) }
  expect playing.slate(tab) == "RSL|B" and playing.finding(tab) == "Ruled out by try 1"
  for key in ["home", "shift+right", "backspace", "end", "up"] { tab.press(key) }
  wait(3s)
  expect playing.slate(tab) == "SLBH|" and playing.finding(tab) == "Fits all your tries"
  expect heard().size == before and playing.current_title(tab) == "Try 2"
  expect playing.current_tiles(tab) == [] and playing.flag(tab) == "2 of 4"
  expect playing.fish(tab) == "2 fish"
  tab.press("t")
  expect not playing.is_slate_open(tab)
  wait(4s)
  expect heard()[before..]
    == [:note(:spin), :note(:left), :bark, :note(:bow), :bark, :note(:header), :bark, :ta_da]
  expect playing.current_title(tab) == "Try 3" and playing.fish(tab) == "5 fish"
  press_by_keyboard(tab, "Slate")
  press_by_keyboard(tab, "Perform")
  wait(4s)
  expect tab.is_visible("Trained in 3 tries!") and playing.fish(tab) == "7 fish"
}

test "an edit in another tab neither drops this one's waiting moves nor silences it" {
  set_time_limit(120s)
  (first, second) = (open_game(), open_game())
  second.click("Slate")
  type_moves(first, "RSLT")
  wait(each(100ms, 450ms, 900ms, 1500ms))
  type_moves(second, "B")
  wait(4s)
  expect heard() == [:note(:right), :note(:spin), :bark, :note(:left), :bark, :ta_da]
  for tab in [first, second] {
    expect playing.notebook(tab) == ["Try 1 · wanted 1 · 2 barks"]
  }

  expect playing.slate(second) == "B|" and not playing.is_slate_open(first)
  first.click("Slate")
  expect playing.slate(first) == "B|"
  playing.give_up(first)
  wait(5s)
  expect not playing.is_slate_open(second) and second.is_visible("Untamed after 1 try")

  // Writing isn't playing, so the curtain call is heard in the first tab alone.
  expect heard().count(sound => sound == :note(:bow)) == 1
}

test "asking her to go easier makes no sound" {
  tab = open_game()
  playing.play(tab, "SLT")
  before = heard().size
  playing.play(tab, "E")
  expect playing.flag(tab) == "1 of 4" and heard().size == before
}
