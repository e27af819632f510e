// The seal only barks, so this line under the picture says what her barks and her flag mean.
import ./attempt { Attempt }
import ./lesson { Lesson }

pub fn narrate(lesson: Lesson) -> Text {
  if not lesson.current.moves.is_empty() { return during(lesson) }
  if lesson.current.asks > 0 {
    return "You asked nicely, so she lowers her standard. {wants(lesson.coach.standard)}"
  }

  last = lesson.finished.last()
    else return "She has a secret trick of {lesson.routine.size} moves. Try anything, and listen for a bark."

  after(last, lesson.coach.standard)
}

fn during(lesson: Lesson) -> Text {
  attempt = lesson.current
  if attempt.is_whole() { return "Arf arf! That's the whole trick!" }
  if attempt.is_barked.last() == true { return "Arf! That move got you closer." }
  if lesson.must_finish() { return "That's all the moves that a try can hold." }
  if attempt.is_rewarded() {
    return "She's still watching. Add more, or finish with Ta-da."
  }

  "She's watching. Add more moves, or finish with Ta-da."
}

fn after(last: Attempt, standard: Int) -> Text {
  if last.is_whole() {
    return "That had her whole trick in it! Do it again, to show it was no fluke."
  }

  if standard > last.standard {
    return "You're improving, so she raises her standard. {wants(standard)}"
  }

  if standard < last.standard {
    return "She takes pity, and lowers her standard. {wants(standard)}"
  }

  if last.is_rewarded() {
    return "She liked that. Do it again, with something new before, between or after."
  }

  "Not a sound. {wants(standard)}"
}

fn wants(standard: Int) -> Text {
  if standard == 1 {
    "Any one of her moves will do."
  } else {
    "She wants {standard} of her moves in order."
  }
}
