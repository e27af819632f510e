// What's on the screen of a phone, and when the page scrolls. test/sideways.mjs tries more sizes.
import test_tabs { BrowserTab, css }
import ./playing { is_on_screen, write }

with test_tabs

fn open_phone(code: Str, width: Int, height: Int) -> BrowserTab {
  tab = test_tabs.open_blank_tab()
  tab.add_touch_screen()
  tab.resize(width, height)
  tab.visit("/?trick={code}")
  tab.set_frame_rate(2)
  tab
}

test "a small phone on its side shows the picture, the try and the buttons, and a full slate" {
  (width, height) = each((640, 360), (568, 320))
  tab = open_phone("gala-1", width, height)
  expect tab.count(css(".current .slot")) == 10 and tab.count(css(".pad button")) == 8
  expect is_on_screen(tab, "canvas, .current li, .pad button", width, height)
  write(tab, "LRSBHLRSBH")
  expect tab.count(css(".slate .tile")) == 10 and tab.is_visible("Perform")
  expect is_on_screen(tab, "canvas, .slate .tile, .desk button", width, height)
  expect not tab.overflows_horizontally(css("html"))
}
