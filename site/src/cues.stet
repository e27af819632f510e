// What the player has asked for and not yet done. Keys can be pressed faster than moves are made.
import ./lesson { Lesson }
import ./moves { Move }
import ./progress { progress }

pub type Cue = move(Move) | finish | ask

pub type Cues { waiting: List<Cue> = [] }

pub fn Cues.new() -> Cues { Cues {} }
pub fn Cues.size(self) -> Int { @waiting.size }
pub fn Cues.next(self) -> Cue? { @waiting.first() }
pub fn Cues.add(edit self, cue: Cue) { @waiting.push(cue) }

pub fn Cues.drop_next(edit self) {
  if not @waiting.is_empty() { _ = @waiting.remove(0) }
}

// Whether the try in hand already has its finish, so that new moves belong to a later one.
pub fn Cues.has_finish(self) -> Bool { @waiting.has(:finish) }

// The moves that are still to come in the try in hand.
pub fn Cues.moves_ahead(self) -> List<Move> {
  @waiting[..@waiting.find(:finish) else @waiting.size].filter_map(cue => match cue {
    :move(move) => some(move)
    :finish | :ask => none
  })
}

// The size of the try that a new cue would join, if the one in hand has had `performed` moves.
fn Cues.open_size(self, performed: Int) -> Int {
  last_finish = @waiting.find_last(:finish) else return performed + count_moves(@waiting)
  count_moves(@waiting[last_finish..])
}

fn count_moves(cues: [Cue]) -> Int { cues.count(cue => cue is :move(_)) }

// Forgets whatever is left of the try in hand, so that none of it spills into the next.
pub fn Cues.drop_attempt(edit self) {
  if @waiting.find(:finish) is some(at) {
    @waiting.remove_range(0, at + 1)
  } else {
    @waiting.clear()
  }
}

// Whether this can be asked for now, behind all that's waiting.
pub fn Cues.can_add(self, cue: Cue, lesson: Lesson) -> Bool {
  size = @open_size(lesson.current.moves.size)
  match cue {
    :move(_) => @has_open_attempt(lesson) and size < lesson.move_limit
    :finish => lesson.status == :learning and size > 0
    :ask => @is_between_attempts(lesson) and @has_standard_to_lower(lesson)
  }
}

// Whether a new move would be the first of its try.
pub fn Cues.is_between_attempts(self, lesson: Lesson) -> Bool {
  @open_size(lesson.current.moves.size) == 0 and @has_open_attempt(lesson)
}

// While a try ends by itself with no Ta-da, there's no telling which try a key was meant for.
fn Cues.has_open_attempt(self, lesson: Lesson) -> Bool {
  lesson.status == :learning and (@has_finish() or not lesson.must_finish())
}

// A standard of one can't be lowered, but the whole trick is sure to raise it first. Some lesser
// tries do too, but if they qualified, the button would tell how near a guess had come before she
// barked. Only the try in hand counts, since it's the one that she judges next.
fn Cues.has_standard_to_lower(self, lesson: Lesson) -> Bool {
  lesson.coach.standard > 1
    or progress(lesson.routine, lesson.current.moves + @moves_ahead()) == lesson.routine.size
}
