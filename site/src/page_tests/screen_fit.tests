// What fits on a screen, and where. test/sideways.mjs tries many more sideways sizes.
import test_tabs { BoundingBox, css, role, wait }
import ../test_helpers/playing {
  give_up, is_on_screen, open_game, open_trick, play, slate_parts, write,
}

with test_tabs

test "the longest try and its ending fit a small phone" {
  tab = open_trick("gala-1")
  tab.resize(340, 640)
  play(tab, "RRRRRRRRRRTHS")
  expect not tab.overflows_horizontally(css("html"))
    and not tab.overflows_horizontally(css(".arena"))
  button = tab.bounding_box("Ta-da!")
  expect button.y + button.height <= 640.0
  give_up(tab)
  expect not tab.overflows_horizontally(css("html"))
    and not tab.overflows_horizontally(css(".panel"))
}

test "the buttons stay in view on a short laptop screen, and on a phone that's on its side" {
  tab = open_game()
  for (width, height) in [(1366, 650), (844, 390)] {
    tab.resize(width, height)
    button = tab.bounding_box("Ta-da!")
    expect button.y + button.height <= F64(height)
    expect not tab.overflows_horizontally("New trick")
  }
}

test "a small phone on its side shows the picture, the try and the buttons, and a full slate" {
  (width, height) = each((640, 360), (568, 320))
  tab = open_trick("gala-1", phone: (width, height))
  expect tab.count(css(".current .slot")) == 10 and tab.count(css(".pad button")) == 8
  expect is_on_screen(tab, "canvas, .current li, .pad button", width, height)
  write(tab, "LRSBHLRSBH")
  expect tab.count(css(".slate .tile")) == 10 and tab.is_visible("Perform")
  expect is_on_screen(tab, "canvas, .slate .tile, .desk button", width, height)
  expect not tab.overflows_horizontally(css("html"))
}

test "in a Gala, Go easier shows with the picture, the moves and the open slate, and can be read" {
  set_time_limit(120s)
  (tab, is_open) = (open_trick("gala-1"), each(false, true))
  play(tab, "HST")
  if is_open { write(tab, "LRSBHLRSBH") }
  for (width, height) in [(390, 760), (340, 640), (844, 390), (961, 600), (1366, 650)] {
    tab.resize(width, height)
    expect is_on_screen(tab, "canvas, .desk, .desk button", width, height)
    expect tab.has_text(css(".easier"), "Go easier")
    for button in 1..=tab.count(css(".pad button")) {
      expect not tab.overflows_horizontally(css(".pad button:nth-child({button})"))
    }
  }
}

test "the buttons stay put when she's asked" {
  (tab, (width, height)) = (open_game(), each((390, 760), (1366, 650)))
  tab.resize(width, height)
  play(tab, "SLBTSLBT")
  before = tab.bounding_box("Go easier").y
  for _ in 0..2 {
    tab.click("Go easier")
    expect tab.bounding_box("Go easier").y == before
  }
}

test "a full slate shows with all its buttons, on a phone and on short screens" {
  set_time_limit(120s)
  tab = open_trick("gala-1")
  write(tab, "LRSBHLRSBHL")
  for (width, height) in [(390, 760), (340, 640), (844, 390), (961, 600), (1366, 650)] {
    tab.resize(width, height)
    expect is_on_screen(tab, slate_parts, width, height)
    expect not tab.overflows_horizontally(css("html"))
      and not tab.overflows_horizontally(css(".arena"))
  }
}

test "the help opens at its first rule on a phone that's on its side" {
  tab = open_game()
  tab.resize(844, 390)
  tab.click("Help")
  wait(1s)
  expect tab.bounding_box(css("dialog .how li:first-child")).y >= tab.bounding_box(role(:dialog)).y
}

test "every dialog opens with its title in view, on short screens too" {
  set_time_limit(120s)
  button = each("Help", "New trick", "Give up")
  tab = open_trick("gala-1")
  play(tab, "RT")
  for (width, height) in [(1366, 650), (340, 480), (844, 390), (568, 320)] {
    tab.resize(width, height)
    tab.click(button)
    wait(1s)
    expect tab.bounding_box(css("dialog h2")).y >= tab.bounding_box(css("dialog")).y
    tab.press("escape")
  }
}

test "the fish under Your version keep clear of the words above" {
  set_time_limit(120s)
  tab = open_trick("gala-1")
  play(tab, "HST")
  write(tab, each("", "LRSBHLRSBH"))
  give_up(tab)
  for (width, height) in [(1280, 720), (390, 760), (844, 390)] {
    tab.resize(width, height)
    for words in tab.bounding_boxes(css(".hers + p, h2:has(+ .yours)")) {
      // A tile rises by 5 pixels while it's played.
      expect tab.bounding_boxes(css(".yours .bark-badge")).all(badge => {
        not badge.overlaps(BoundingBox { ..words, height: words.height + 6.0 })
      })
    }

    expect not tab.overflows_horizontally(css(".arena"))
  }
}
