// Builds moves and lessons from their initials.
import ../lesson { Lesson }
import ../moves { Move }
import ../trick { Trick }

// The routine of this trick is a spin, a left step, a bow and a header, or "SLBH".
pub const matinee = Trick { level: :matinee, number: 12 }

// Reads moves from their initials, so that "LSB" is a left step, a spin and a bow.
pub fn spell(initials: Str) -> List<Move> {
  initials.bytes.map(initial => Move.all["LRSBH".find(initial) else panic("no such move")])
}

pub fn initials_of(moves: [Move]) -> Text {
  moves.map(move => move.name[..1].upper_ascii()).join("")
}

// A lesson of up to eight moves a try, in which each of these tries has been made and finished.
// An "E" in place of a try asks her to go easier.
pub fn lesson_after(routine: Str, tries: List<Text>) -> Lesson {
  var lesson = Lesson(spell(routine), 8)
  for initials in tries {
    if initials == "E" {
      lesson.ask()
    } else {
      for move in spell(initials) { _ = lesson.perform(move) }
      lesson.finish_attempt()
    }
  }

  lesson
}
