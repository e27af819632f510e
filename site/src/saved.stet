// The diary as this tab has it, and its reading and writing. shelf.stet says what goes where.
import widgets/toasts
import ./diary { Diary }
import ./shelf { Shelf, Write, is_diary_key }
import ./trick { Trick }

// What storage held when this tab last read it or wrote to it.
var texts = read_texts()
var shelf = Shelf(@texts)
var unwritten = Map<Text, Text?>()

pub live diary = @shelf.diary()
live has_failed = not @unwritten.is_empty()

fn read_texts() -> Map<Text, Text> {
  var found = Map<Text, Text>()
  for key in Storage.keys(:local) {
    if is_diary_key(key) and Storage.get(:local, key) is some(text) { found[key] = text }
  }

  found
}

// Returns whether another tab has saved. A tab whose own save failed keeps what it has.
pub fn read_again() -> Bool {
  if @has_failed { return false }
  found = read_texts()
  if found == @texts { return false }
  @shelf = Shelf(found)
  @texts = found
  true
}

// Saves what this diary has of the trick.
pub fn save(trick: Trick, changed: Diary) {
  if changed != @diary { write(@shelf.put(trick, changed)) }
}

// The same, but any save of the trick that this tab hasn't heard of stands instead.
pub fn amend(trick: Trick, changed: Diary) {
  if changed != @diary { write([@shelf.amend(trick, changed)]) }
}

fn write(writes: [Write]) {
  // What it has kept since a save failed could erase another tab's work.
  is_behind = @has_failed and read_texts() != @texts
  for next in writes { @unwritten[next.key] = next.text }
  if is_behind { return }

  // Nothing is removed until all that takes its place has been written.
  for key, text in @unwritten {
    new_text = text else continue
    if not Storage.set(:local, key, new_text) { return }
    @texts[key] = new_text
  }

  for key, text in @unwritten {
    if text is none and Storage.set(:local, key, none) { @texts.swap_remove(key) }
  }

  @unwritten.clear()
}

task report_failure {
  run while @has_failed

  notice = "Your changes couldn't be saved on this device."
  _ = await toasts.show_with_button(notice, "OK", kind: :error, duration: 0s)
}
