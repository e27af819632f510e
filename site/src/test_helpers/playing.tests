// Steps that open the page, play it and read it.
import random
import test_tabs { BrowserTab, css, open_blank_tab, wait }
import ./lessons { matinee }

// Opens the trick with this code. `phone` is the size of a touch screen, and tabs share storage if
// they're in the same `browser`. Few frames are drawn, which keeps a long game quick.
pub fn open_trick(
  code: Str,
  phone: (Int, Int)? = none,
  browser: Str = "tab",
  frame_rate: Int = 2,
) -> BrowserTab {
  tab = open_blank_tab(browser: browser)
  if phone is some((width, height)) {
    tab.add_touch_screen()
    tab.resize(width, height)
  }

  tab.visit("/?trick={code}")
  tab.set_frame_rate(frame_rate)
  tab
}

// Most tests play this trick, whose routine is "SLBH".
pub fn open_game(phone: (Int, Int)? = none) -> BrowserTab {
  open_trick(matinee.code(), phone: phone)
}

// Presses a key for each initial, where T is for Ta-da and E for Go easier, and doesn't wait.
pub fn type_moves(tab: BrowserTab, initials: Str) {
  keys = ["left", "right", "s", "down", "up", "t", "e"]
  for initial in initials.bytes {
    tab.press(keys["LRSBHTE".find(initial) else panic("no such move")])
  }
}

// Presses those keys, and waits until it has all been played out.
pub fn play(tab: BrowserTab, initials: Str) {
  type_moves(tab, initials)
  wait(600ms * (initials.size + 2))
}

pub fn hold_down(tab: BrowserTab, key: Str) {
  tab.key_down(key)
  for _ in 0..3 { tab.key_repeat(key) }
  tab.key_up(key)
}

// These land before, at and after the height of a move, and in a Ta-da or the walk back.
const pauses: List<Duration> = [0ms, 0ms, 100ms, 150ms, 200ms, 300ms, 650ms, 1400ms]

pub fn pause_at_random(edit rng: random.Rng) { wait(pauses[rng.below(pauses.size)]) }

pub fn current_tiles(tab: BrowserTab) -> List<Text> { tab.texts(css(".current .tile")) }

pub fn give_up(tab: BrowserTab) {
  tab.click("Give up")
  tab.click("Show me")
}

pub fn new_trick(tab: BrowserTab, level: Str) {
  tab.click("New trick")
  tab.click(level)
}

// Masters the trick in six tries, with a right step that's outgrown and a bow that never is.
pub fn win_superstitiously(tab: BrowserTab) {
  for moves in ["RST", "RSBT", "HHT", "RBSLBT", "BSLBH", "BSLHBH"] { play(tab, moves) }
}

pub fn fish(tab: BrowserTab) -> Text { tab.texts(css(".fish")).join("") }

// What her flag says, such as "2 of 4".
pub fn flag(tab: BrowserTab) -> Text {
  label = tab.attribute(css("canvas"), "aria-label") else ""
  label.replace("The seal's pool. Her flag says that she wants ", "").replace(" moves.", "")
}

// The line under the picture.
pub fn narration(tab: BrowserTab) -> Text { tab.texts(css(".narration")).join("") }

// The line above each try, in the notebook or under "Every try".
pub fn notebook(tab: BrowserTab) -> List<Text> { tab.texts(css(".entry p")) }

// The notebook names tries too, so this reads just the heading of the one in hand.
pub fn current_title(tab: BrowserTab) -> Text { tab.texts(css(".current h2")).join("") }

pub fn is_on_screen(tab: BrowserTab, selector: Str, width: Int, height: Int) -> Bool {
  tab.bounding_boxes(css(selector)).all(box => {
    0.0 <= box.x <= F64(width) - box.width and 0.0 <= box.y <= F64(height) - box.height
  })
}

pub const slate_parts = ".slate .tile, .hint, .finding, .desk button"

pub fn is_slate_open(tab: BrowserTab) -> Bool { tab.count(css(".slate")) == 1 }

// The initials of the moves on the open slate, with a bar for the cursor.
pub fn slate(tab: BrowserTab) -> Text {
  initials =
    tab.texts(css(".slate .tile")).map(label => { label.replace("Step ", "")[..1].upper_ascii() })
  label = tab.attribute(css(".places [aria-current=true]"), "aria-label") else ""
  cursor = label.replace(",", "").words().list().filter_map(word => word.to_int()).first() else 0
  "{initials[..cursor].join("")}|{initials[cursor..].join("")}"
}

// Opens the slate, which has to have been closed, and reads it.
pub fn reopened(tab: BrowserTab) -> Text {
  expect not is_slate_open(tab)
  tab.click("Slate")
  slate(tab)
}

// Opens the slate, and writes these moves at its end.
pub fn write(tab: BrowserTab, initials: Str) {
  tab.click("Slate")
  type_moves(tab, initials)
}

pub fn finding(tab: BrowserTab) -> Text { tab.texts(css(".finding")).join("") }

// Clears the open slate, and writes these moves on it.
pub fn rewrite(tab: BrowserTab, initials: Str) {
  tab.click("Clear")
  type_moves(tab, initials)
}
