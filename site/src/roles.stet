// Tabs with the same trick share one lesson. This is how a tab keeps up with the others.
import storage
import ./finishing
import ./game
import ./saved
import ./shelf
import ./timing

// A tab is following if the lesson's latest step was taken in another, and leading if something
// has been asked of it since. Until either, it has only opened the lesson.
type Role = opened | leading | following

var role = Role.opened
pub live is_leading = @role == :leading
pub live is_following = @role == :following

live other_tabs = storage.watch(shelf.key_start, on.outside_change: catch_up())

pub fn take_lead() { @role = :leading }
pub fn reset() { @role = :opened }

// A tab that the browser had frozen may have missed a save, so it looks before it does anything.
pub fn catch_up() {
  if saved.read_again() { follow() }
}

// If the diary has lost the lesson or its slate, this tab keeps what it has.
fn follow() {
  if saved.diary.slate_for(game.trick) is some(written) { game.adopt_slate(written) }
  if not saved.diary.has_begun(game.trick) { return }
  shared = saved.diary.lesson_for(game.trick)
  if shared == game.lesson or finishing.is_by_stand_in(shared) { return }
  game.adopt_lesson(shared)
  timing.reset()
  @role = :following
}
