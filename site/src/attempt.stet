// One try at the routine, and the moments in it at which the seal barks.
import ./moves { Move }
import ./progress { grows_by_one, most_in_order, progress }

// Whether the last of these moves gets closer, and leaves the try at or above the standard.
pub spec fn earns_bark(routine: [Move], standard: Int, moves: [Move]) -> Bool {
  not moves.is_empty()
    and most_in_order(routine, moves) > most_in_order(routine, moves[..moves.size - 1])
    and most_in_order(routine, moves) >= standard
}

// The standard is given when a try begins, and nothing changes it after that.
pub type Attempt {
  pub readonly routine: List<Move>,
  pub readonly standard: Int,
  // How many times she went easier on request, since the try before.
  pub readonly asks: Int = 0,
  pub readonly moves: List<Move> = [],
  // Whether she barked at each move.
  pub readonly is_barked: List<Bool> = [],
}
  claim @standard >= 1 and @asks >= 0 and @is_barked.size == @moves.size
  // A try below her standard is never rewarded, and one that meets it always is.
  claim @is_barked.has(true) == (most_in_order(@routine, @moves) >= @standard)
  // She barks once for meeting her standard, and once for each move of progress beyond it.
  claim @is_barked.count(it => it) == max(most_in_order(@routine, @moves) - @standard + 1, 0)
  claim every at in 0..@moves.size {
    @is_barked[at] == earns_bark(@routine, @standard, @moves[..at + 1])
  }

pub fn Attempt.new(routine: [Move], standard: Int, asks: Int = 0) -> Attempt {
  require standard >= 1 and asks >= 0
  claim result.routine == routine and result.standard == standard and result.moves.is_empty()
  claim result.asks == asks

  Attempt { routine, standard, asks }
}

pub fn Attempt.progress(self) -> Int {
  claim result == most_in_order(@routine, @moves)

  progress(@routine, @moves)
}

pub fn Attempt.is_whole(self) -> Bool {
  claim result == (most_in_order(@routine, @moves) == @routine.size)

  @progress() == @routine.size
}

pub fn Attempt.barks(self) -> Int {
  claim result == max(most_in_order(@routine, @moves) - @standard + 1, 0)

  @is_barked.count(it => it)
}

pub fn Attempt.is_rewarded(self) -> Bool {
  claim result == (most_in_order(@routine, @moves) >= @standard)

  @is_barked.has(true)
}

// Adds a move, and returns whether she barks at it.
pub fn Attempt.perform(edit self, move: Move) -> Bool {
  spec had = most_in_order(old @routine, old @moves)
  spec has = most_in_order(old @routine, old @moves + [move])

  // She barks at just those moves that get closer, once the try is up to her standard.
  claim result == (has > had and has >= @standard)
  claim @moves == old @moves + [move] and @is_barked == old @is_barked + [result]
  claim @standard == old @standard and @asks == old @asks and @routine == old @routine

  before = progress(@routine, @moves)
  @moves.push(move)
  proof grows_by_one(@routine, @moves)
  after = progress(@routine, @moves)
  is_barked = after > before and after >= @standard
  @is_barked.push(is_barked)
  is_barked
}
