// The lessons that the browser keeps. Only the player's moves are saved, and a lesson comes back by
// making them again, so saved data can't hold a bark or a standard that the rules wouldn't give.
import json { Json }
import ./lesson { Lesson }
import ./moves { Move }
import ./trick { Trick, from_code }

const lessons_kept = 12

data Entry { trick_code: Text, finished: List<List<Move>>, current: List<Move>, is_given_up: Bool }
Entry is Json

// A trick that has only been chosen is saved, so that it's there on coming back.
fn Entry.is_blank(self) -> Bool {
  @finished.is_empty() and @current.is_empty() and not @is_given_up
}

// Whether there's anything in it to lose.
spec fn was_played(entry: Entry) -> Bool {
  entry.finished.size + entry.current.size > 0 or entry.is_given_up
}

spec fn is_record_of(entry: Entry, trick: Trick, lesson: Lesson) -> Bool {
  entry.trick_code == trick.code()
    and entry.finished == lesson.finished.map(attempt => attempt.moves)
    and entry.current == lesson.current.moves
    and entry.is_given_up == (lesson.status == :given_up)
}

fn is_lesson_in(lesson: Lesson, trick: Trick) -> Bool {
  lesson.routine == trick.routine() and lesson.move_limit == trick.level.move_limit
}

// The lesson that was played or chosen last is at the end.
pub type Diary { entries: List<Entry> = [] }
pub Diary is Json

pub fn Diary.new() -> Diary { Diary {} }

// Saves the lesson, unless the diary has something of that trick's which the lesson lacks.
pub fn Diary.record(edit self, trick: Trick, lesson: Lesson) {
  require is_lesson_in(lesson, trick)
  spec had = (old self).lesson_for(trick)
  spec is_taken = lesson.goes_on_from(had)
  spec others = (old @entries).filter(it => it.trick_code != trick.code() and was_played(it))

  // This lesson goes last, after those that were played most recently. It's one of the twelve only
  // once it has been played too.
  claim if is_taken {
    @entries.last() is some(entry)
      and @entries[..@entries.size - 1]
        == others.last_items(if was_played(entry) { 11 } else { 12 })
  }

  claim if is_taken {
    @entries.last() is some(entry) and is_record_of(entry, trick, lesson)
  }

  claim if not is_taken { identical(self, old self) }

  // Another lesson that was played is forgotten only when twelve that were played are kept.
  claim others.all(entry => not was_played(entry) or @entries.has(entry))
    or @entries.count(was_played) >= 12

  // However far behind the tab that saves has fallen, no finished try is removed or changed, and
  // nor is a lesson that has ended.
  claim @lesson_for(trick).finished.starts_with(had.finished)
  claim if had.status != :learning {
    @lesson_for(trick).finished == had.finished and @lesson_for(trick).status == had.status
  }

  if not lesson.goes_on_from(@lesson_for(trick)) { return }
  latest = Entry {
    trick_code: trick.code(),
    finished: lesson.finished.map(attempt => attempt.moves),
    current: lesson.current.moves,
    is_given_up: lesson.status == :given_up,
  }

  room = if latest.is_blank() { lessons_kept } else { lessons_kept - 1 }
  @entries.retain(entry => entry.trick_code != trick.code() and not entry.is_blank())
  @entries = @entries.last_items(room) + [latest]
}

pub fn Diary.has_played(self, trick: Trick) -> Bool {
  @entries.any(entry => entry.trick_code == trick.code() and not entry.is_blank())
}

// The lesson as it was left, or a new one if this trick hasn't been played.
pub fn Diary.lesson_for(self, trick: Trick) -> Lesson {
  // Whatever was saved, it's a lesson in the trick that was asked for.
  claim is_lesson_in(result, trick)

  // It has the same tries as the lesson that was saved, with the same barks and standards.
  claim if @entries.last_where(it => it.trick_code == trick.code()) is some(entry) {
    every saved: Lesson {
      if is_lesson_in(saved, trick) and is_record_of(entry, trick, saved) {
        result.finished == saved.finished
          and result.current == saved.current
          and result.status == saved.status
      }
    }
  } else {
    result.finished.is_empty() and result.current.moves.is_empty() and result.status == :learning
  }

  var lesson = Lesson(trick.routine(), trick.level.move_limit)
  entry = @entries.last_where(it => it.trick_code == trick.code()) else return lesson
  for done, moves in entry.finished {
    invariant every saved: Lesson {
      if is_lesson_in(saved, trick) and is_record_of(entry, trick, saved) {
        lesson.finished == saved.finished[..done]
      }
    }

    invariant lesson.current.moves.is_empty() and lesson.status != :given_up

    lesson.replay(moves)
    lesson.finish_attempt()
  }

  lesson.replay(entry.current)
  if entry.is_given_up { lesson.give_up() }
  lesson
}

// The trick that was played last, if its lesson isn't over.
pub fn Diary.unfinished(self) -> Trick? {
  trick = try from_code((try @entries.last()).trick_code)
  if @lesson_for(trick).status == :learning { trick } else { none }
}
