import ./cues { Cue }
import ./test_helpers/lessons { initials_of, matinee, spell }

fn played(trick: Trick, cues: [Cue]) -> Lesson {
  var lesson = Diary().lesson_for(trick)
  for cue in cues {
    match cue {
      :move(move) => _ = lesson.perform(move)
      :finish => lesson.finish_attempt()
      :ask => lesson.ask()
    }
  }

  lesson
}

test "a saved lesson comes back just as it was" (trick: Trick, cues: List<Cue>, gives_up: Bool) {
  var lesson = played(trick, cues), diary = Diary()
  if gives_up { lesson.give_up() }
  diary.record(trick, lesson)
  reread = json.decode<Diary>(json.encode(diary))
  expect reread.lesson_for(trick) == lesson
  expect (reread.unfinished() is not none) == (lesson.status == :learning)
}

// Random moves seldom make the whole trick, so these tries each have it, with an extra move before.
test "a lesson comes back at every point on the way to mastery" (
  trick: Trick,
  extras: (Move, Move),
) {
  whole = trick.routine().map(move => Cue.move(move)) + [:finish]
  cues = [Cue.move(extras.0)] + whole + [:move(extras.1)] + whole
  for done in 0..=cues.size {
    var diary = Diary()
    lesson = played(trick, cues[..done])
    diary.record(trick, lesson)
    reread = json.decode<Diary>(json.encode(diary))
    expect reread.lesson_for(trick) == lesson
    expect reread.unfinished() == if done < cues.size { some(trick) } else { none }
  }
}

test "text that's already in browsers comes back with the same barks and standards" {
  diary = json.decode<Diary>("""
    \{"entries":[\{"trick_code":"matinee-12",
    "finished":[["right","spin","bow"],["header"],["spin","left","header"]],
    "current":["left","bow","header"],"is_given_up":false}]}
    """)
  lesson = diary.lesson_for(diary.unfinished() else panic("the lesson isn't over"))
  tries = lesson.finished + [lesson.current]
  expect tries.map(it => (initials_of(it.moves), it.standard, it.barks()))
    == [("RSB", 1, 2), ("H", 2, 0), ("SLH", 2, 2), ("LBH", 3, 1)]
}

// A try is the first so many moves of her routine after a stray one, and none is a request.
type Step = u8?

test "a lesson with requests is saved at every step, and comes back just as it was" (
  trick: Trick,
  steps: List<Step>,
  stray: Move,
  gives_up: Bool,
) {
  var lesson = played(trick, []), diary = Diary()
  for step in steps {
    earlier = lesson
    if step is some(size) {
      lesson.replay([stray] + lesson.routine[..Int(size) % lesson.routine.size].list())
      lesson.finish_attempt()
    } else {
      lesson.ask()
    }

    // A tab that has fallen a step behind saves too.
    for saved in [lesson, earlier] { diary.record(trick, saved) }
    diary.record_slate(trick, [stray], earlier)
    expect json.decode<Diary>(json.encode(diary)).lesson_for(trick) == lesson
  }

  if gives_up { lesson.give_up() }
  diary.record(trick, lesson)
  expect json.decode<Diary>(json.encode(diary)).lesson_for(trick) == lesson
}

// The standard of each try and of the one in hand, in a saved lesson that has these counts.
fn standards_with(asks: Str) -> List<Int> {
  tries = `[["spin","left","bow"],["spin","left","bow"],["right"]]`
  lesson = json.decode<Diary>("""
    \{"entries":[\{"trick_code":"matinee-12","finished":{tries},
    "current":[],"is_given_up":false,"asks":{asks}}]}
    """)
    .lesson_for(matinee)
  (lesson.finished + [lesson.current]).map(attempt => attempt.standard)
}

test standards_with {
  "[]"                       => [1, 2, 3, 3]
  "[0,0,1,1]"                => [1, 2, 2, 1]
  "[0,1,0,0]"                => [1, 1, 2, 2]
  "[5,-1,9000000000000,0,7]" => [1, 2, 1, 1]
}

test "the diary keeps the twelve lessons that were played last" {
  var diary = Diary()
  tricks = List.filled_by(13, number => Trick { level: :gala, number: u32(number) })
  for trick in tricks[..12] + [tricks[0], tricks[12]] {
    diary.record(trick, played(trick, [:move(:bow), :finish]))
  }

  expect tricks.filter(trick => diary.lesson_for(trick).finished.is_empty()) == [tricks[1]]
}

test "tricks that were chosen and never tried don't count among the twelve" {
  var diary = Diary()
  tricks = List.filled_by(24, number => Trick { level: :gala, number: u32(number) })
  for trick in tricks[..12] { diary.record(trick, played(trick, [:move(:bow)])) }
  for trick in tricks[12..] { diary.record(trick, played(trick, [])) }
  expect tricks.filter(trick => diary.lesson_for(trick).current.moves == [:bow]) == tricks[..12]
  expect diary.unfinished() == tricks[23]
}

test "a lesson is saved over one that it goes on from, and never over a later one" (
  trick: Trick,
  cues: List<Cue>,
  gives_up: Bool,
) {
  var later = played(trick, cues)
  if gives_up { later.give_up() }
  for done in 0..=cues.size {
    var diary = Diary()
    earlier = played(trick, cues[..done])
    for lesson in [earlier, later, earlier] { diary.record(trick, lesson) }
    expect diary.lesson_for(trick) == later
  }
}

test "of two lessons that went different ways, the one that was saved first stays" {
  (first, second) = (played(matinee, [:move(:bow)]), played(matinee, [:move(:spin), :finish]))
  var diary = Diary()
  for lesson in [first, second] { diary.record(matinee, lesson) }
  expect diary.lesson_for(matinee) == first
}

test "a slate comes back with its lesson, and no move or giving up changes it" (cues: List<Cue>) {
  var diary = Diary(), lesson = played(matinee, cues)
  diary.record_slate(matinee, spell("SB"), played(matinee, []))
  diary.record(matinee, lesson, kept_slate: spell("H"))
  lesson.give_up()
  diary.record(matinee, lesson)
  diary.record_slate(matinee, spell("L"), played(matinee, []))
  reread = json.decode<Diary>(json.encode(diary))
  expect reread.slate_for(matinee) == spell("SB") and reread.lesson_for(matinee) == lesson
}

test "an edit from a tab that has fallen behind changes no try" {
  var diary = Diary()
  lesson = played(matinee, [:move(:spin), :finish, :move(:bow)])
  diary.record(matinee, lesson)
  diary.record_slate(matinee, spell("H"), played(matinee, [:move(:spin)]))
  expect diary.slate_for(matinee) == spell("H") and diary.lesson_for(matinee) == lesson
}

test "a lesson and a slate that the diary has lost come back together" {
  var by_move = Diary(), by_edit = Diary()
  lesson = played(matinee, [:move(:spin), :finish])
  by_move.record(matinee, lesson, kept_slate: spell("H"))
  by_edit.record_slate(matinee, spell("H"), lesson)
  expect by_move.slate_for(matinee) == spell("H") and by_move.lesson_for(matinee) == lesson
  expect by_edit == by_move
}

test "a lesson with only a slate is one of the twelve, until that's cleared" {
  var diary = Diary()
  tricks = List.filled_by(14, number => Trick { level: :gala, number: u32(number) })
  for trick in tricks[..13] { diary.record_slate(trick, spell("B"), played(trick, [])) }
  expect tricks.filter(trick => diary.slate_for(trick) == spell("B")) == tricks[1..13]
  diary.record_slate(tricks[5], [], played(tricks[5], []))
  diary.record(tricks[13], played(tricks[13], [:move(:bow)]))
  expect diary.slate_for(tricks[1]) == spell("B") and diary.entries.size == 12
}

test "a slate that was cleared stays so, though its blank lesson has been dropped" {
  var diary = Diary()
  other = Trick { level: :gala, number: 1 }
  for slate in ["S", ""] {
    diary.record_slate(matinee, spell(slate), played(matinee, []))
  }

  diary.record(other, played(other, [:move(:bow)]))
  diary.record(matinee, played(matinee, [:move(:bow)]), kept_slate: spell("S"))
  expect diary.slate_for(matinee) == spell("")
}

test "a saved slate that's too long is cut to the size of a try" {
  diary = json.decode<Diary>("""
    \{"entries":[\{"trick_code":"rehearsal-1","finished":[],"current":[],"is_given_up":false,
    "slate":["spin","bow","spin","bow","spin","bow","header"]}]}
    """)
  expect diary.slate_for(Trick { level: :rehearsal, number: 1 }) == spell("SBSBSB")
}
