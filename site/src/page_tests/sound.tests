import test_tabs { BrowserTab, css, wait }
import ../sound { Sound, Speakers }
import ../test_helpers/playing {
  current_tiles, current_title, finding, fish, flag, give_up, is_slate_open, notebook, open_game,
  play, slate, type_moves,
}

type Listener {}

Listener is Speakers {
  fn switch_on(self) {}
  fn play(self, _sound: Sound) {}
}

with test_tabs, Speakers = Listener {}

fn heard() -> List<Sound> { Speakers.play.calls.map(call => call.args.sound) }

test "each move has its note, and she's heard after just those that she rewards" {
  tab = open_game()
  play(tab, "RSSLT")
  expect heard() == [:note(:right), :note(:spin), :bark, :note(:spin), :note(:left), :bark, :ta_da]
}

test "Mute silences a whole lesson and its ending, until it's pressed again" {
  tab = open_game()
  tab.click("Mute")
  play(tab, "SLBHTSLBH")
  wait(5s)
  expect tab.is_visible("Trained in 2 tries!") and heard() == []
  tab.click("Watch again")
  tab.click("Mute")
  wait(4s)
  expect heard() == [:note(:spin), :note(:left)]
}

test "mastering the trick is heard" {
  tab = open_game()
  play(tab, "SLBH")
  expect not heard().has(:fanfare)
  play(tab, "SLBH")
  expect heard().count(sound => sound == :fanfare) == 1
}

test "Watch again is heard after a reload" {
  tab = open_game()
  give_up(tab)
  tab.reload()
  tab.click("Watch again")
  wait(6s)
  expect heard() == [:note(:spin), :note(:left), :note(:bow), :note(:header)]
}

// Whatever can start a sound, with the lesson that it needs and the sound that should come first.
table Opener   | earlier: Str | first: Sound {
  move_key     | ""           | :note(:right)
  move_button  | ""           | :note(:right)
  ta_da_key    | "R"          | :ta_da
  ta_da_button | "R"          | :ta_da
  repeat       | "RT"         | :note(:right)
  give_up      | ""           | :note(:spin)
  watch_again  | "SLBHTSLBH"  | :note(:spin)
}

fn Opener.use(self, tab: BrowserTab) {
  match self {
    :move_key => type_moves(tab, "R")
    :move_button => tab.click("Step right")
    :ta_da_key => type_moves(tab, "T")
    :ta_da_button => tab.click("Ta-da!")
    :repeat => tab.click("Repeat try 1")
    :give_up => give_up(tab)
    :watch_again => tab.click("Watch again")
  }
}

// A browser would save up any sound from before the first touch, and play it all at once.
test "a page that has just loaded is quiet, and is heard from whatever is touched first" {
  set_time_limit(120s)
  (tab, opener) = (open_game(), each(Opener.all))
  play(tab, opener.earlier)
  tab.reload()
  before = heard().size
  wait(3s)
  expect heard().size == before
  opener.use(tab)
  wait(3s)
  expect heard().get(before) == opener.first
}

// The listener hears every tab, so a sound from both would be counted twice.
test "a tab that's only following makes no sound, even at the ending, until it's asked to" {
  set_time_limit(120s)
  (first, second) = (open_game(), open_game())
  play(second, "R")
  play(first, "STSLBHTSLBH")
  expect heard().count(sound => sound == :bark) == 8
  expect heard().count(sound => sound == :ta_da) == 3
  expect heard().count(sound => sound == :fanfare) == 1
  first.close()
  before = heard().size
  type_moves(second, "R")
  second.click("Every try")
  wait(20s)
  expect second.is_visible("Trained in 3 tries!") and heard().size == before
  second.click("Watch again")
  wait(3s)
  expect heard()[before..] == [:note(:spin)]
}

test "a tab that was following is heard again from its own next step" {
  set_time_limit(120s)
  (first, second, opener) = (open_game(), open_game(), each(Opener.all))
  play(first, if opener.earlier.is_empty() { "R" } else { opener.earlier })
  first.close()
  before = heard().size
  opener.use(second)
  wait(3s)
  expect heard().get(before) == opener.first
}

test "every click and game key switches the speakers on again, unless they're muted" {
  set_time_limit(120s)
  (tab, opener, mutes) = (open_game(), each(Opener.all), each(false, true))
  play(tab, opener.earlier)
  if mutes { tab.click("Mute") } else { tab.click(css("h1")) }
  before = Speakers.switch_on.calls.size
  opener.use(tab)
  expect (Speakers.switch_on.calls.size > before) == not mutes
}

// Goes round the page with Tab, and presses Enter at this button.
fn press_by_keyboard(tab: BrowserTab, button: Str) {
  for _ in 0..40 {
    if tab.is_focused(button) { return tab.press("enter") }
    tab.press("tab")
  }

  panic("Tab never reached {button}")
}

test "a try is copied, mended in silence and performed twice, by keyboard alone" {
  set_time_limit(120s)
  tab = open_game()
  play(tab, "RSBT")
  before = heard().size
  press_by_keyboard(tab, "Copy to slate, try 1")
  expect finding(tab) == "A hunch has 4 moves"
  for key in ["shift+left", "left"] { tab.press(key) }
  expect slate(tab) == "RSL|B" and finding(tab) == "Ruled out by try 1"
  for key in ["home", "shift+right", "backspace", "end", "up"] { tab.press(key) }
  wait(3s)
  expect slate(tab) == "SLBH|" and finding(tab) == "Fits all your tries"
  expect heard().size == before and current_title(tab) == "Try 2"
  expect current_tiles(tab) == [] and flag(tab) == "2 of 4"
  expect fish(tab) == "2 fish"
  tab.press("t")
  expect not is_slate_open(tab)
  wait(4s)
  expect heard()[before..]
    == [:note(:spin), :note(:left), :bark, :note(:bow), :bark, :note(:header), :bark, :ta_da]
  expect current_title(tab) == "Try 3" and fish(tab) == "5 fish"
  press_by_keyboard(tab, "Slate")
  press_by_keyboard(tab, "Perform")
  wait(4s)
  expect tab.is_visible("Trained in 3 tries!") and fish(tab) == "7 fish"
}

test "an edit in another tab neither drops this one's waiting moves nor silences it" {
  set_time_limit(120s)
  (first, second) = (open_game(), open_game())
  second.click("Slate")
  type_moves(first, "RSLT")
  wait(each(100ms, 450ms, 900ms, 1500ms))
  type_moves(second, "B")
  wait(4s)
  expect heard() == [:note(:right), :note(:spin), :bark, :note(:left), :bark, :ta_da]
  for tab in [first, second] { expect notebook(tab) == ["Try 1 · wanted 1 · 2 barks"] }

  expect slate(second) == "B|" and not is_slate_open(first)
  first.click("Slate")
  expect slate(first) == "B|"
  give_up(first)
  wait(5s)
  expect not is_slate_open(second) and second.is_visible("Untamed after 1 try")

  // Writing isn't playing, so the curtain call is heard in the first tab alone.
  expect heard().count(sound => sound == :note(:bow)) == 1
}

test "asking her to go easier makes no sound" {
  tab = open_game()
  play(tab, "SLT")
  before = heard().size
  play(tab, "E")
  expect flag(tab) == "1 of 4" and heard().size == before
}
