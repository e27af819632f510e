// The diary remembers which slates were emptied. It soon drops a blank lesson, and a tab that had
// missed the edit would otherwise take the slate for lost, and bring its moves back.
import json { Json }
import ./trick { Trick }

const slates_kept = 12

// The codes of those tricks, with the latest at the end.
pub type ClearedSlates = distinct List<Text>

pub ClearedSlates is Json

pub fn ClearedSlates.empty() -> ClearedSlates { ClearedSlates([]) }

pub fn ClearedSlates.has(self, trick: Trick) -> Bool { @value.has(trick.code()) }

pub fn ClearedSlates.set(edit self, trick: Trick, is_cleared: Bool) {
  @value.retain(code => code != trick.code())
  if is_cleared { @value.push(trick.code()) }
}

// An edit that empties a slate makes room for it, by forgetting the oldest.
pub fn ClearedSlates.note_edit(edit self, trick: Trick, is_cleared: Bool) {
  @set(trick, is_cleared)
  if is_cleared { @value.remove_range(0, max(@value.size - slates_kept, 0)) }
}

// Forgets those that `later` has forgotten, and returns whether there were any.
pub fn ClearedSlates.keep_within(edit self, later: ClearedSlates) -> Bool {
  before = @value.size
  @value.retain(code => later.value.has(code))
  @value.size < before
}
