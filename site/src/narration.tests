import ./moves { Move }
import ./trick { Trick }

test "it asks for more just when the try can take more, and says Arf just when she barks" (
  trick: Trick,
  moves: [Move; 30],
) {
  var lesson = Lesson(trick.routine(), trick.level.move_limit)
  for move in moves {
    if lesson.status != :learning { break }
    is_barked = lesson.perform(move)
    words = narrate(lesson)
    expect words.contains("Arf") == is_barked
    expect words.contains("Add more") == (not is_barked and not lesson.must_finish())
    if lesson.must_finish() { lesson.finish_attempt() }
  }
}
