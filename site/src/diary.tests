import ./cues { Cue }

fn played(trick: Trick, cues: [Cue]) -> Lesson {
  var lesson = Diary().lesson_for(trick)
  for cue in cues {
    match cue {
      :move(move) => _ = lesson.perform(move)
      :finish => lesson.finish_attempt()
    }
  }

  lesson
}

test "a saved lesson comes back just as it was" (trick: Trick, cues: List<Cue>, gives_up: Bool) {
  var lesson = played(trick, cues), diary = Diary()
  if gives_up { lesson.give_up() }
  diary.record(trick, lesson)
  reread = json.decode<Diary>(json.encode(diary))
  expect reread.lesson_for(trick) == lesson
  expect (reread.unfinished() is not none) == (lesson.status == :learning)
}

test "the diary keeps the twelve lessons that were played last" {
  var diary = Diary()
  tricks = List.filled_by(13, number => Trick { level: :gala, number: u32(number) })
  for trick in tricks[..12] + [tricks[0], tricks[12]] {
    diary.record(trick, played(trick, [:move(:bow), :finish]))
  }

  expect tricks.filter(trick => diary.lesson_for(trick).finished.is_empty()) == [tricks[1]]
}
