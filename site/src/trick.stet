// The tricks that the seal can have in mind.
import random
import ./moves { Move }

// A try may be longer than the routine, which leaves room to explore and to pick up bad habits.
pub table Level | title: Str  | routine_size: Int | move_limit: Int {
  rehearsal     | "Rehearsal" | 3                 | 6
  matinee       | "Matinee"   | 4                 | 8
  gala          | "Gala"      | 6                 | 10
}

// The same level and number always give the same routine.
pub data Trick { level: Level, number: u32 }

// There's only one of each step, so no routine is just a walk.
const deck: List<Move> = [:left, :right, :spin, :spin, :bow, :bow, :header, :header]

// Deals the routine from the deck, with no move twice running.
pub fn Trick.routine(self) -> List<Move> {
  claim never panics
  claim result.size == @level.routine_size
  claim every at in 1..result.size { result[at] != result[at - 1] }

  var rng = random.stream(@number, Int(@level)), cards = deck, routine = List<Move>()
  rng.shuffle(edit cards)
  for _ in 0..@level.routine_size {
    // At least three cards are left, and no move has more than two.
    invariant every move: Move { cards.count(card => card == move) <= 2 }

    prove if routine.last() is some(last) { cards.count(card => card == last) < cards.size }

    next = cards.find_where(card => routine.last() != card) else panic("the deck is too small")
    routine.push(cards.remove(next))
  }

  routine
}

// Names the trick in an address, without giving away its moves.
pub fn Trick.code(self) -> Text { "{@level.name}-{@number}" }

pub fn from_code(code: Str) -> Trick? {
  (name, some(digits)) = code.cut('-') else return none
  Trick { level: try Level.from_name(name), number: try u32.of(try digits.to_int()) }
}

// A code leads back to its own trick, so no two tricks share a link or a saved lesson.
pub proof fn code_reads_back(trick: Trick) { claim from_code(trick.code()) == trick }
