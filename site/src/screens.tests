// What's on the screen of a phone, and when the page scrolls. test/sideways.mjs tries more sizes.
import test_tabs { BrowserTab, becomes_true, css, wait }
import ./playing { current_tiles, current_title, fish, flag, is_on_screen, play, write }

with test_tabs

fn open_phone(code: Str, width: Int, height: Int) -> BrowserTab {
  tab = test_tabs.open_blank_tab()
  tab.add_touch_screen()
  tab.resize(width, height)
  tab.visit("/?trick={code}")
  tab.set_frame_rate(2)
  tab
}

test "a small phone on its side shows the picture, the try and the buttons, and a full slate" {
  (width, height) = each((640, 360), (568, 320))
  tab = open_phone("gala-1", width, height)
  expect tab.count(css(".current .slot")) == 10 and tab.count(css(".pad button")) == 8
  expect is_on_screen(tab, "canvas, .current li, .pad button", width, height)
  write(tab, "LRSBHLRSBH")
  expect tab.count(css(".slate .tile")) == 10 and tab.is_visible("Perform")
  expect is_on_screen(tab, "canvas, .slate .tile, .desk button", width, height)
  expect not tab.overflows_horizontally(css("html"))
}

fn scrolled(tab: BrowserTab) -> F64 { -tab.bounding_box(css(".masthead")).y }

fn scroll_to_foot(tab: BrowserTab) {
  tab.scroll_by(css(".masthead"), 0.0, 5000.0)
  wait(1s)
}

test "Watch again shows the picture, and a new trick the top of the page, but Not now stays put" {
  set_time_limit(120s)
  (width, height) = each((390, 760), (360, 640), (844, 390))
  tab = open_phone("matinee-12", width, height)
  play(tab, "RSLBHTRSLBHT")
  scroll_to_foot(tab)
  expect not is_on_screen(tab, "canvas", width, height)
  tab.tap("Watch again")
  wait(1s)
  expect is_on_screen(tab, "canvas", width, height) and tab.count(css(".playing")) == 0
  scroll_to_foot(tab)
  before = scrolled(tab)
  for button in ["Learn another trick", "Not now"] { tab.tap(button) }
  wait(1s)
  expect scrolled(tab) == before
  for button in ["Learn another trick", "Matinee"] { tab.tap(button) }
  wait(1s)
  expect is_on_screen(tab, ".masthead, canvas, .current, .move", width, height)
  expect flag(tab) == "1 of 4" and current_title(tab) == "Try 1"
}

test "Repeat shows the picture, the try and Ta-da before she barks, and moves nothing on a laptop" {
  set_time_limit(120s)
  (width, height) = each((390, 760), (1280, 800))
  tab = open_phone("matinee-12", width, height)
  play(tab, "HTBTSTLTRTHT")
  wait(2s)
  tab.focus("Repeat try 1")
  before = tab.bounding_box("Repeat try 1")
  expect is_on_screen(tab, "canvas", width, height) == (width == 1280)
  tab.tap("Repeat try 1")
  expect becomes_true(2s, () => fish(tab) == "4 fish")
  expect is_on_screen(tab, "canvas, .current, .ta-da", width, height)
  wait(2s)
  expect current_title(tab) == "Try 7" and current_tiles(tab) == ["Header, bark"]
  expect (tab.bounding_box("Repeat try 1") == before) == (width == 1280)
}
