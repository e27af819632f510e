// How the diary is laid out in the browser's storage. That has no lock, and a tab hears of
// another's saves a little late, so tabs with different tricks must never save under one key.
//
// A save is one trick's excerpt of the diary, under a new key that has the trick and a serial
// number. So a tab that clears away the saves that it has read can't take one that it hasn't
// heard of.
import json
import ./diary { Diary, Excerpt }
import ./trick { Trick, code_reads_back, from_code }

// Every key of the diary's starts with this, so a tab that watches it hears of them all.
pub const key_start = "lessons"

// Earlier versions kept the whole diary under that word alone. Its lessons open until they're saved
// anew, and it's only ever written to drop one.
const old_key = key_start

data Label { serial: Int, trick: Trick }

fn Label.key(self) -> Text { "{key_start}/{@serial}/{@trick.code()}" }

fn label_of(key: Str) -> Label? {
  (serial, some(code)) = (try key.strip_prefix("{key_start}/")).cut('/') else return none
  Label { serial: try serial.to_int(), trick: try from_code(code) }
}

// No two labels share a key.
pub proof fn key_reads_back(serial: Int, trick: Trick) {
  claim label_of(Label { serial, trick }.key()) == Label { serial, trick }

  proof code_reads_back(trick)
  prove "{serial}/{trick.code()}".cut('/') == ("{serial}", some(trick.code()))
}

pub fn is_diary_key(key: Str) -> Bool { key == old_key or label_of(key) is not none }

data Save { label: Label, excerpt: Excerpt }

// A key whose text is none is to be removed.
pub data Write { key: Text, text: Text? }

fn Save.to_write(self) -> Write { Write { key: @label.key(), text: @excerpt.to_json() } }

pub type Shelf {
  old_diary: Diary,
  // The latest is at the end.
  saves: List<Save>,
}

// Text that can't be read counts as empty.
pub fn Shelf.new(texts: Map<Text, Text>) -> Shelf {
  var shelf = Shelf { old_diary: Diary(), saves: [] }
  for key, text in texts {
    found = json.try_decode<Diary>(text) else Diary()
    if key == old_key {
      shelf.old_diary = found
    } else if label_of(key) is some(label) {
      shelf.saves.push(Save { label, excerpt: found.excerpt(label.trick) })
    }
  }

  // Saves that were made at the same instant have the same serial.
  shelf.saves.sort_by(save => (save.label.serial, save.label.trick.code()))
  shelf
}

pub fn Shelf.diary(self) -> Diary {
  var diary = @old_diary
  for save in @saves { diary.put_excerpt(save.excerpt) }

  // Saves that were made at the same instant can add up to more than a diary keeps.
  diary.trim()
  diary
}

// Whether nothing is lost with this save, once `diary` has been saved for `saved`.
spec fn is_spent(save: Save, saves: [Save], saved: Trick, diary: Diary) -> Bool {
  trick = save.label.trick
  trick == saved
    or not diary.knows(trick)
    or saves.last_where(it => it.label.trick == trick)?.label != save.label
}

// Saves this trick's excerpt of the diary, and clears away what the diary no longer has.
pub fn Shelf.put(edit self, trick: Trick, diary: Diary) -> List<Write> {
  // It saves under a new key of this trick's, and removes only saves that it has read and are
  // spent.
  claim result.first() is some(first) and first.text is not none and any serial: Int {
    first.key == Label { serial, trick }.key()
      and every save in old @saves { save.label.serial < serial }
  }

  claim every write in result[1..] {
    write.key == old_key or any save in old @saves {
      write.key == save.label.key() and is_spent(save, old @saves, trick, diary)
    }
  }

  serial = (@saves.map(save => save.label.serial).max() else 0) + 1
  latest = Save { label: Label { serial, trick }, excerpt: diary.excerpt(trick) }
  var writes: List<Write> = [latest.to_write()]
  if @old_diary.keep_within(diary) {
    writes.push(Write { key: old_key, text: json.encode(@old_diary) })
  }

  var kept = List<Save>()
  for save in @saves {
    other = save.label.trick
    is_current = @saves.last_where(it => it.label.trick == other)?.label == save.label
    if other != trick and is_current and diary.knows(other) {
      kept.push(save)
    } else {
      writes.push(Write { key: save.label.key(), text: none })
    }
  }

  @saves = kept + [latest]
  writes
}

// Rewrites this trick's latest save where it stands, so that it never comes after a later one.
pub fn Shelf.amend(edit self, trick: Trick, diary: Diary) -> Write {
  claim result.key == Label { serial: 0, trick }.key()
    or any save in old @saves { save.label.trick == trick and result.key == save.label.key() }

  excerpt = diary.excerpt(trick)
  if @saves.find_last_where(save => save.label.trick == trick) is some(at) {
    @saves[at].excerpt = excerpt
    return @saves[at].to_write()
  }

  // Serials start at one.
  @saves.insert(0, Save { label: Label { serial: 0, trick }, excerpt })
  @saves[0].to_write()
}
