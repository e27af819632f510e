// When the page scrolls, and when it doesn't.
import test_tabs { BrowserTab, becomes_true, css, wait }
import ../diary { Diary }
import ../test_helpers/lessons { lesson_after, matinee }
import ../test_helpers/playing {
  current_tiles, current_title, fish, flag, give_up, is_on_screen, new_trick, open_game, open_trick,
  play, slate, slate_parts,
}
import ../test_helpers/storing { old_entry, save_elsewhere, store_old_diary }

with test_tabs

fn scrolled(tab: BrowserTab) -> F64 { -tab.bounding_box(css(".masthead")).y }

// Scrolls to this far from the top.
fn scroll_down(tab: BrowserTab, pixels: F64) {
  for distance in [-5000.0, pixels] {
    tab.scroll_by(css(".masthead"), 0.0, distance)
    wait(100ms)
  }
}

fn scroll_to_foot(tab: BrowserTab) { scroll_down(tab, 5000.0) }

test "Watch again shows the picture, and a new trick the top of the page, but Not now stays put" {
  set_time_limit(120s)
  (width, height) = each((390, 760), (360, 640), (844, 390))
  tab = open_game(phone: (width, height))
  play(tab, "RSLBHTRSLBHT")
  scroll_to_foot(tab)
  expect not is_on_screen(tab, "canvas", width, height)
  tab.tap("Watch again")
  wait(1s)
  expect is_on_screen(tab, "canvas", width, height) and tab.count(css(".playing")) == 0
  scroll_to_foot(tab)
  before = scrolled(tab)
  for button in ["Learn another trick", "Not now"] { tab.tap(button) }
  wait(1s)
  expect scrolled(tab) == before
  for button in ["Learn another trick", "Matinee"] { tab.tap(button) }
  wait(1s)
  expect is_on_screen(tab, ".masthead, canvas, .current, .move", width, height)
  expect flag(tab) == "1 of 4" and current_title(tab) == "Try 1"
}

test "Repeat shows the picture, the try and Ta-da before she barks, and moves nothing on a laptop" {
  set_time_limit(120s)
  (width, height) = each((390, 760), (1280, 800))
  tab = open_game(phone: (width, height))
  play(tab, "HTBTSTLTRTHT")
  wait(2s)
  tab.focus("Repeat try 1")
  before = tab.bounding_box("Repeat try 1")
  expect is_on_screen(tab, "canvas", width, height) == (width == 1280)
  tab.tap("Repeat try 1")
  expect becomes_true(2s, () => fish(tab) == "4 fish")
  expect is_on_screen(tab, "canvas, .current, .ta-da", width, height)
  wait(2s)
  expect current_title(tab) == "Try 7" and current_tiles(tab) == ["Header, bark"]
  expect (tab.bounding_box("Repeat try 1") == before) == (width == 1280)
}

// Opens matinee-12 with a long notebook, and a slate that has a move on it.
fn open_long_lesson(tab: BrowserTab, is_over: Bool) {
  var diary = Diary(), lesson = lesson_after("SLBH", List.filled(12, "R"))
  diary.record_slate(matinee, [:spin], lesson)
  if is_over { lesson.give_up() }
  diary.record(matinee, lesson)
  save_elsewhere(tab, matinee, diary)
  tab.visit("/?trick=matinee-12")
}

// Each way of asking to see something. `opener` is pressed first, if it has one.
table Wish    | opener: Str | button: Str    | sights: Str {
  repeat      | ""          | "Repeat try 1" | "canvas, .current, .ta-da"
  repeat_open | "Slate"     | "Repeat try 1" | "canvas, .current, .ta-da"
  perform     | "Slate"     | "Perform"      | "canvas, .current, .ta-da"
  show_me     | "Give up"   | "Show me"      | "canvas"
  watch_again | ""          | "Watch again"  | "canvas"
  new_trick   | "New trick" | "Gala"         | ".masthead, canvas, .current, .move"
}

test "whatever is asked for is in view before it counts, and the page moves only if it has to" {
  set_time_limit(120s)
  (wish, (width, height)) = (each(Wish.all), each((360, 640), (568, 320), (800, 600)))
  tab = open_game(phone: (width, height))
  for (pixels, is_calm) in [(30.0, false), (110.0, true), (5000.0, false)] {
    open_long_lesson(tab, wish == :watch_again)
    tab.set_reduced_motion(is_calm)
    if wish.opener == "Slate" { tab.click("Slate") }
    scroll_down(tab, pixels)

    // A click would first scroll to the button.
    if wish.opener is "Give up" | "New trick" { tab.fire_event(wish.opener, "click") }
    (before, was_in_view) = (scrolled(tab), is_on_screen(tab, wish.sights, width, height))
    expect was_in_view == (pixels == 30.0 and wish != :new_trick)
    tab.fire_event(wish.button, "click")
    if was_in_view {
      wait(500ms)
      expect scrolled(tab) == before
    } else if not is_calm {
      expect becomes_true(500ms, () => is_on_screen(tab, wish.sights, width, height))
      expect tab.count(css(".current .tile:not(.ahead), .playing")) == 0
    }

    expect is_on_screen(tab, wish.sights, width, height)
  }
}

test "a Repeat that's unavailable doesn't scroll the page" {
  tab = open_game(phone: (360, 640))
  open_long_lesson(tab, false)
  play(tab, "B")
  scroll_to_foot(tab)
  before = scrolled(tab)
  tab.tap("Repeat try 1")
  wait(1s)
  expect scrolled(tab) == before and current_tiles(tab).size == 1
}

test "nothing that's done in another tab scrolls the page" {
  set_time_limit(120s)
  (tab, other) = (open_game(phone: (568, 320)), open_game())
  open_long_lesson(tab, false)
  tab.focus("Spin")
  scroll_down(tab, 150.0)
  other.click("Repeat try 1")
  wait(1s)
  other.click("Copy to slate, try 1")
  other.click("Slate")
  play(other, "T")
  if each(false, true) { give_up(other) } else { play(other, "SLBHTSLBH") }
  wait(1s)
  for either in [tab, other] { expect either.is_focused(css("h2", text: "Her trick")) }
  other.click("Watch again")
  new_trick(other, "Gala")
  wait(1s)
  expect scrolled(tab) == 150.0
}

test "Copy to slate, far down the notebook, brings the slate into view" {
  set_time_limit(120s)
  (tab, is_open) = (open_trick("gala-1"), each(false, true))
  tab.resize(390, 760)
  store_old_diary(tab, [old_entry("gala-1", finished: List.filled(20, "R"))])
  if is_open { tab.click("Slate") }
  tab.focus("Copy to slate, try 1")
  expect not is_on_screen(tab, ".pad", 390, 760)
  tab.click("Copy to slate, try 1")
  wait(1s)
  expect slate(tab) == "R|" and is_on_screen(tab, slate_parts, 390, 760)
}
