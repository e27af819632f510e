// Steps that read the browser's storage, or write to it as another tab would.
import test_tabs { BrowserTab }
import ../diary { Diary }
import ../shelf { Shelf, is_diary_key }
import ../trick { Trick }
import ./lessons { lesson_after, matinee }

pub fn stored_in(tab: BrowserTab) -> Map<Text, Text> {
  Map.of(tab.stored_keys(:local), key => (key, tab.stored(:local, key) else ""))
}

pub fn diary_in(tab: BrowserTab) -> Diary { Shelf(stored_in(tab)).diary() }

// Saves what the diary has of this trick, even over a lesson that it doesn't go on from.
pub fn save_elsewhere(tab: BrowserTab, trick: Trick, diary: Diary, is_heard: Bool = true) {
  var shelf = Shelf(stored_in(tab))
  for write in shelf.put(trick, diary) {
    tab.store(:local, write.key, write.text, is_heard: is_heard)
  }
}

// What another tab would save after these tries at the trick that `open_game` opens.
pub fn saved_after(tries: List<Text>) -> Diary {
  var diary = Diary()
  diary.record(matinee, lesson_after("SLBH", tries))
  diary
}

// Puts this text, or nothing, in place of every save.
pub fn spoil_saves(tab: BrowserTab, text: Text?) {
  keys = tab.stored_keys(:local).filter(key => is_diary_key(key))
  expect not keys.is_empty()
  for key in keys { tab.store(:local, key, text) }
}

// Tabs hear of each other's saves a little late. A test says how late by opening them in two
// browsers and calling this, which needn't know what the page keeps under which key. It gives both
// all that either has stored or removed since they had `agreed`, and `later` has the last word.
pub fn hear_each_other(earlier: BrowserTab, later: BrowserTab, agreed: Map<Text, Text>) {
  for stored in [stored_in(earlier), stored_in(later)] {
    for key in Set.of(stored.keys() + agreed.keys()) {
      if stored.get(key) == agreed.get(key) { continue }
      for tab in [earlier, later] { tab.store(:local, key, stored.get(key)) }
    }
  }
}

// Old saves are written out here, so that they don't change with the code that reads them.
fn old_moves(initials: Str) -> Text {
  names = [`"left"`, `"right"`, `"spin"`, `"bow"`, `"header"`]
  "[{initials.bytes.map(it => names["LRSBH".find(it) else panic("no such move")]).join(",")}]"
}

// One lesson as an earlier version saved it. The first versions had no slate and no counts of asks.
pub fn old_entry(
  code: Str,
  finished: List<Text> = [],
  current: Str = "",
  is_given_up: Bool = false,
  slate_and_asks: (Str, Str)? = none,
) -> Text {
  var fields: List<Text> = [
    `"trick_code":"` + code + `"`,
    `"finished":[` + finished.map(old_moves).join(",") + "]",
    `"current":` + old_moves(current),
    `"is_given_up":` + "{is_given_up}",
  ]
  if slate_and_asks is some((slate, asks)) {
    fields.push(`"slate":` + old_moves(slate) + `,"asks":` + asks)
  }

  "\{{fields.join(",")}}"
}

// Stores these lessons, from the oldest, as the page did when it kept them all under one key.
pub fn store_old_diary(
  tab: BrowserTab,
  entries: List<Text>,
  has_cleared: Bool = false,
  is_heard: Bool = true,
) {
  ending = if has_cleared { `],"cleared":[]}` } else { "]}" }
  tab.store(:local, "lessons", `{"entries":[` + entries.join(",") + ending, is_heard: is_heard)
}
