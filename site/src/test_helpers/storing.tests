// Steps that read the browser's storage, or write to it as another tab would.
import test_tabs { BrowserTab, open_tab }
import ../diary { Diary }
import ../shelf { Shelf, is_diary_key }
import ../trick { Trick }

pub fn stored_in(tab: BrowserTab) -> Map<Text, Text> {
  Map.of(tab.stored_keys(:local), key => (key, tab.stored(:local, key) else ""))
}

pub fn diary_in(tab: BrowserTab) -> Diary { Shelf(stored_in(tab)).diary() }

// Saves what the diary has of this trick, even over a lesson that it doesn't go on from.
pub fn save_elsewhere(tab: BrowserTab, trick: Trick, diary: Diary, is_heard: Bool = true) {
  var shelf = Shelf(stored_in(tab))
  for write in shelf.put(trick, diary) {
    tab.store(:local, write.key, write.text, is_heard: is_heard)
  }
}

// Puts this text, or nothing, in place of every save.
pub fn spoil_saves(tab: BrowserTab, text: Text?) {
  keys = tab.stored_keys(:local).filter(key => is_diary_key(key))
  expect not keys.is_empty()
  for key in keys { tab.store(:local, key, text) }
}

// Tabs hear of each other's saves a little late. These are in two browsers, so that the test can
// say how late, and it does so without knowing what the page keeps under which key.
pub fn open_apart(code: Str, browser: Str) -> BrowserTab {
  tab = open_tab("/?trick={code}", browser: browser)
  tab.set_frame_rate(1)
  tab
}

// Gives both tabs all that either has stored or removed since they both had `agreed`. Where they
// both wrote to one key, `later` has the last word.
pub fn hear_each_other(earlier: BrowserTab, later: BrowserTab, agreed: Map<Text, Text>) {
  for stored in [stored_in(earlier), stored_in(later)] {
    for key in Set.of(stored.keys() + agreed.keys()) {
      if stored.get(key) == agreed.get(key) { continue }
      for tab in [earlier, later] { tab.store(:local, key, stored.get(key)) }
    }
  }
}
