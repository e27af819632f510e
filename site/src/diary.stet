// The lessons that the browser keeps. Only what the player did is saved: their moves, requests,
// giving up and slate. A lesson comes back by doing that again, so saved data can't hold a bark or
// a standard that the rules wouldn't give.
import json { Json }
import ./cleared { ClearedSlates }
import ./lesson { Lesson }
import ./moves { Move }
import ./trick { Trick, from_code }

const lessons_kept = 12

data Entry {
  trick_code: Text,
  finished: List<List<Move>>,
  current: List<Move>,
  is_given_up: Bool,
  slate: List<Move> = [],
  // How many times she went easier before each finished try, and then before the one in hand.
  asks: List<Int> = [],
}

Entry is Json

fn Entry.is_for(self, trick: Trick) -> Bool { @trick_code == trick.code() }

// A lesson that was saved before she could be asked has no counts.
fn Entry.asks_before(self, attempt_index: Int) -> Int { @asks.get(attempt_index) else 0 }

fn Entry.has_begun(self) -> Bool {
  not @finished.is_empty() or not @current.is_empty() or @is_given_up
}

// A trick that has only been chosen is saved, so that it's there on coming back.
fn Entry.is_blank(self) -> Bool { not @has_begun() and @slate.is_empty() }

// Whether there's anything in it to lose.
spec fn was_played(entry: Entry) -> Bool {
  entry.finished.size + entry.current.size + entry.slate.size > 0 or entry.is_given_up
}

spec fn is_record_of(entry: Entry, trick: Trick, lesson: Lesson) -> Bool {
  entry.trick_code == trick.code()
    and entry.finished == lesson.finished.map(attempt => attempt.moves)
    and entry.current == lesson.current.moves
    and entry.is_given_up == (lesson.status == :given_up)
    and entry.asks_before(lesson.finished.size) == lesson.current.asks
    and every at, attempt in lesson.finished { entry.asks_before(at) == attempt.asks }
}

fn is_lesson_in(lesson: Lesson, trick: Trick) -> Bool {
  lesson.routine == trick.routine() and lesson.move_limit == trick.level.move_limit
}

pub type Diary {
  // The lesson that was played or chosen last is at the end.
  entries: List<Entry> = [],
  cleared: ClearedSlates = ClearedSlates.empty(),
}

pub Diary is Json { is_saved = true }

pub fn Diary.new() -> Diary { Diary {} }

// Whether this lesson went last, after those that were played most recently. It's one of the twelve
// only once it has been played too.
spec fn went_last(before: [Entry], after: [Entry], trick: Trick, lesson: Lesson) -> Bool {
  others = before.filter(it => it.trick_code != trick.code() and was_played(it))
  after.last() is some(entry)
    and is_record_of(entry, trick, lesson)
    and after[..after.size - 1] == others.last_items(if was_played(entry) { 11 } else { 12 })
}

// Another lesson that was played is forgotten only when twelve that were played are kept.
spec fn forgets_only_when_full(before: [Entry], after: [Entry], trick: Trick) -> Bool {
  others = before.filter(it => it.trick_code != trick.code() and was_played(it))
  others.all(entry => not was_played(entry) or after.has(entry)) or after.count(was_played) >= 12
}

// Saves the lesson, unless the diary has something of that trick's which the lesson lacks.
// `kept_slate` is saved with it only if the diary has lost its own.
pub fn Diary.record(edit self, trick: Trick, lesson: Lesson, kept_slate: [Move] = []) {
  require is_lesson_in(lesson, trick) and kept_slate.size <= trick.level.move_limit
  spec had = (old self).lesson_for(trick)
  spec is_taken = lesson.goes_on_from(had)
  claim if is_taken { went_last(old @entries, @entries, trick, lesson) }
  claim if not is_taken { identical(self, old self) }
  claim forgets_only_when_full(old @entries, @entries, trick)

  // However far behind the tab that saves has fallen, no finished try is removed or changed, and
  // nor is a lesson that has ended.
  claim @lesson_for(trick).finished.starts_with(had.finished)
  claim if had.status != :learning {
    @lesson_for(trick).finished == had.finished and @lesson_for(trick).status == had.status
  }

  // And a move never undoes an edit.
  claim if (old self).slate_for(trick) is some(slate) {
    @slate_for(trick) == slate
  } else {
    @slate_for(trick) is some(slate) and slate == kept_slate
  }

  if not lesson.goes_on_from(@lesson_for(trick)) { return }
  @put_last(trick, lesson, @slate_for(trick) else kept_slate)
}

// Saves an edit, unless the lesson has ended. `kept_lesson` is saved with it only if the diary has
// no move of its own for that trick.
pub fn Diary.record_slate(edit self, trick: Trick, slate: [Move], kept_lesson: Lesson) {
  require is_lesson_in(kept_lesson, trick) and slate.size <= trick.level.move_limit
  spec had = (old self).lesson_for(trick)
  spec has_own = (old @entries).any(it => {
    it.trick_code == trick.code() and (it.finished.size + it.current.size > 0 or it.is_given_up)
  })

  claim if had.status == :learning {
    @slate_for(trick) is some(saved)
      and saved == slate
      and went_last(old @entries, @entries, trick, if has_own { had } else { kept_lesson })
  } else {
    identical(self, old self)
  }

  claim forgets_only_when_full(old @entries, @entries, trick)

  // An edit never changes a try, a bark or a standard that's saved.
  claim if had.finished.size + had.current.moves.size > 0 {
    @lesson_for(trick).finished == had.finished
      and @lesson_for(trick).current == had.current
      and @lesson_for(trick).status == had.status
  }

  lesson = @lesson_for(trick)
  if lesson.status != :learning { return }
  @put_last(trick, if @has_begun(trick) { lesson } else { kept_lesson }, slate)
  @cleared.note_edit(trick, slate.is_empty())
}

fn Diary.put_last(edit self, trick: Trick, lesson: Lesson, take slate: List<Move>) {
  claim went_last(old @entries, @entries, trick, lesson)
  claim forgets_only_when_full(old @entries, @entries, trick)
  claim @entries.last() is some(entry) and entry.slate == slate

  latest = Entry {
    trick_code: trick.code(),
    finished: lesson.finished.map(attempt => attempt.moves),
    current: lesson.current.moves,
    is_given_up: lesson.status == :given_up,
    slate,
    asks: lesson.finished.map(attempt => attempt.asks) + [lesson.current.asks],
  }

  spec others = @entries.filter(it => it.trick_code != trick.code() and was_played(it))
  spec last = latest
  proof filters_combine(@entries, trick)
  @put_entries(trick, [latest])
  prove @entries.filter(was_played) == others + [last].filter(was_played)
  prove @entries.last_items(1) == [last]
  prove @entries.filter(was_played) == if was_played(last) { others + [last] } else { others }
  @trim()
  prove @entries == others.last_items(if was_played(last) { 11 } else { 12 }) + [last]
}

// Leaving out a trick and then the blank lessons is the same as leaving out both at once.
proof fn filters_combine(entries: [Entry], trick: Trick) {
  claim entries.filter(it => not it.is_for(trick)).filter(was_played)
    == entries.filter(it => it.trick_code != trick.code() and was_played(it))

  if not entries.is_empty() { filters_combine(entries[..entries.size - 1], trick) }
}

// Puts these last, in place of what it had of the trick.
fn Diary.put_entries(edit self, trick: Trick, take entries: List<Entry>) {
  @entries.retain(entry => not entry.is_for(trick))
  @entries.append(entries)
}

fn Diary.entry_for(self, trick: Trick) -> read Entry? {
  @entries.last_where(entry => entry.is_for(trick))
}

// Keeps the twelve lessons that were played last, and a blank one if that's the latest of all.
pub fn Diary.trim(edit self) {
  claim @entries.filter(was_played) == (old @entries).filter(was_played).last_items(12)
  claim @entries
    == (old @entries).filter(was_played).last_items(12)
      + (old @entries).last_items(1).filter(it => not was_played(it))

  chosen = @entries.last_items(1).filter(entry => entry.is_blank())
  @entries.retain(entry => not entry.is_blank())
  @entries = @entries.last_items(lessons_kept) + chosen
}

// Forgets the tricks that `later` has forgotten, and returns whether there were any.
pub fn Diary.keep_within(edit self, later: Diary) -> Bool {
  before = @entries.size
  @entries.retain(entry => later.entries.any(it => it.trick_code == entry.trick_code))
  has_forgotten_slates = @cleared.keep_within(later.cleared)
  has_forgotten_slates or @entries.size < before
}

pub fn Diary.knows(self, trick: Trick) -> Bool { @slate_for(trick) is not none }

// Whether it has a move or a giving up for this trick. What's on the slate doesn't count.
pub fn Diary.has_begun(self, trick: Trick) -> Bool {
  @entries.any(entry => entry.is_for(trick) and entry.has_begun())
}

// This is none if the diary knows nothing of the trick.
pub fn Diary.slate_for(self, trick: Trick) -> List<Move>? {
  claim if result is some(slate) { slate.size <= trick.level.move_limit }

  if @entry_for(trick) is some(entry) {
    // Saved text may have been written by hand.
    return some(entry.slate.first_items(trick.level.move_limit))
  }

  if @cleared.has(trick) { some([]) } else { none }
}

// The lesson as it was left, or a new one if this trick hasn't been played.
pub fn Diary.lesson_for(self, trick: Trick) -> Lesson {
  // Whatever was saved, it's a lesson in the trick that was asked for.
  claim is_lesson_in(result, trick)

  // It has the same tries as the lesson that was saved, with the same barks and standards.
  claim if @entries.last_where(it => it.trick_code == trick.code()) is some(entry) {
    every saved: Lesson {
      if is_lesson_in(saved, trick) and is_record_of(entry, trick, saved) {
        result.finished == saved.finished
          and result.current == saved.current
          and result.status == saved.status
      }
    }
  } else {
    result.finished.is_empty() and result.current.moves.is_empty() and result.status == :learning
  }

  // It has no move unless something was saved.
  claim @has_begun(trick) or (result.finished.is_empty() and result.current.moves.is_empty())

  var lesson = Lesson(trick.routine(), trick.level.move_limit)
  entry = @entry_for(trick) else return lesson
  for done, moves in entry.finished {
    invariant every saved: Lesson {
      if is_lesson_in(saved, trick) and is_record_of(entry, trick, saved) {
        lesson.finished == saved.finished[..done] and lesson.current.asks == 0
      }
    }

    invariant lesson.current.moves.is_empty() and lesson.status != :given_up
    invariant done > 0 or lesson.finished.is_empty()

    lesson.ask_again(entry.asks_before(done))
    lesson.replay(moves)
    lesson.finish_attempt()
  }

  lesson.ask_again(entry.asks_before(entry.finished.size))
  lesson.replay(entry.current)
  if entry.is_given_up { lesson.give_up() }
  lesson
}

// The trick that was played last, if its lesson isn't over.
pub fn Diary.unfinished(self) -> Trick? {
  trick = try from_code((try @entries.last()).trick_code)
  if @lesson_for(trick).status == :learning { trick } else { none }
}

// All that a diary has of one trick, which is saved apart from the rest.
pub type Excerpt {
  trick: Trick,
  // There's at most one, unless the saved text was written by hand.
  entries: List<Entry>,
  // This is only needed, and only saved, while the lesson is blank.
  is_cleared: Bool,
}
  claim every entry in @entries { entry.trick_code == @trick.code() }

pub fn Diary.excerpt(self, trick: Trick) -> Excerpt {
  entries = @entries.filter(entry => entry.is_for(trick))
  is_cleared = @cleared.has(trick) and entries.all(entry => entry.is_blank())
  Excerpt { trick, entries, is_cleared }
}

// Puts it last, in place of what the diary had of its trick.
pub fn Diary.put_excerpt(edit self, excerpt: Excerpt) {
  claim @entries.filter(it => it.trick_code != excerpt.trick.code())
    == (old @entries).filter(it => it.trick_code != excerpt.trick.code())

  @put_entries(excerpt.trick, excerpt.entries)
  @cleared.set(excerpt.trick, excerpt.is_cleared)
}

// An excerpt is stored as a diary with nothing else in it, so every save has the same format.
pub fn Excerpt.to_json(self) -> Text {
  var alone = Diary()
  alone.put_excerpt(self)
  json.encode(alone)
}
