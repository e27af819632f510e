// One try at the routine, and the moments in it at which the seal barks.
import ./moves { Move }
import ./progress { most_in_order, progress }

// The standard is given when a try begins, and nothing changes it after that.
pub type Attempt {
  pub readonly routine: List<Move>,
  pub readonly standard: Int,
  pub readonly moves: List<Move> = [],
  // Whether she barked at each move.
  pub readonly is_barked: List<Bool> = [],
}
  claim @standard >= 1 and @is_barked.size == @moves.size
  // A try below her standard is never rewarded, and one that meets it always is.
  claim @is_barked.has(true) == (most_in_order(@routine, @moves) >= @standard)

pub fn Attempt.new(routine: [Move], standard: Int) -> Attempt {
  require standard >= 1

  Attempt { routine, standard }
}

pub fn Attempt.progress(self) -> Int { progress(@routine, @moves) }
pub fn Attempt.is_whole(self) -> Bool { @progress() == @routine.size }
pub fn Attempt.barks(self) -> Int { @is_barked.count(it => it) }

pub fn Attempt.is_rewarded(self) -> Bool {
  claim result == (most_in_order(@routine, @moves) >= @standard)

  @is_barked.has(true)
}

// Adds a move, and returns whether she barks at it.
pub fn Attempt.perform(edit self, move: Move) -> Bool {
  spec had = most_in_order(old @routine, old @moves)
  spec has = most_in_order(old @routine, old @moves + [move])

  // She barks at just those moves that get closer, once the try is up to her standard.
  claim result == (has > had and has >= @standard)
  claim @moves == old @moves + [move] and @is_barked == old @is_barked + [result]
  claim @standard == old @standard and @routine == old @routine

  before = progress(@routine, @moves)
  @moves.push(move)
  after = progress(@routine, @moves)
  is_barked = after > before and after >= @standard
  @is_barked.push(is_barked)
  is_barked
}
