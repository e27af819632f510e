// Sorts the moves of a try into those that counted and the flourishes that didn't.
import ./moves { Move }
import ./progress {
  grows_by_one, is_within, misses_nothing, most_in_order, progress, progress_is_never_lost,
}

part proofs/flourishes

pub spec fn can_be_removed(routine: [Move], moves: [Move], at: Int) -> Bool {
  0 <= at < moves.size
    and most_in_order(routine, moves[..at] + moves[at + 1..]) >= most_in_order(routine, moves)
}

// The moves that are left once all the flourishes have gone.
spec fn kept(moves: [Move], is_counted: [Bool]) -> [Move] {
  if moves.is_empty() or is_counted.size != moves.size { return [] }
  last = moves.size - 1
  earlier = kept(moves[..last], is_counted[..last])
  if is_counted[last] { earlier + [moves[last]] } else { earlier }
}

// Whether these moves alone give the try's full progress, with none to spare.
spec fn is_full_choice(routine: [Move], moves: [Move], choice: [Bool]) -> Bool {
  choice.size == moves.size
    and kept(moves, choice).size == most_in_order(routine, moves)
    and is_within(kept(moves, choice), routine)
}

// Whether its first counted move comes no later than the other's first, its second no later than
// the other's second, and so on. Then it has counted at least as many at every point of the try.
spec fn is_as_early(choice: [Bool], other: [Bool]) -> Bool {
  choice.size == other.size and every done in 0..=choice.size {
    choice[..done].count(it => it) >= other[..done].count(it => it)
  }
}

// Whether it's as early as every full choice, even one for just the start of the routine.
spec fn is_earliest(routine: [Move], moves: [Move], choice: [Bool]) -> Bool {
  every size in 0..=routine.size {
    every other: List<Bool> {
      if is_full_choice(routine[..size], moves, other) { is_as_early(choice, other) }
    }
  }
}

// The same choice, with the move at `at` counted in place of the one at `later`.
spec fn swapped(choice: [Bool], at: Int, later: Int) -> [Bool] {
  require 0 <= at < later < choice.size

  choice[..at] + [true] + choice[at + 1..later] + [false] + choice[later + 1..]
}

// Says of each move whether it counted. Where more than one choice of moves would give the full
// progress, the earliest count.
pub fn mark_counted(routine: [Move], moves: [Move]) -> List<Bool> {
  claim result.size == moves.size

  // A flourish can be removed without losing any progress.
  claim every at in 0..moves.size { result[at] or can_be_removed(routine, moves, at) }

  // So can all of them together, and no more than that could go. This also shows that the count
  // is never too high, since these are that many moves which the routine and the player share.
  claim kept(moves, result).size == most_in_order(routine, moves)
  claim is_within(kept(moves, result), routine) and is_within(kept(moves, result), moves)

  // Of all the choices of moves that would give the full progress, this is the earliest.
  claim is_earliest(routine, moves, result)

  // So no flourish could have counted in place of a later move.
  claim every at in 0..moves.size {
    every later in at + 1..moves.size {
      if not result[at] and result[later] {
        not is_full_choice(routine, moves, swapped(result, at, later))
      }
    }
  }

  // And none counts once the try has all the progress that it will get.
  claim every at in 0..moves.size {
    if result[at] {
      most_in_order(routine, moves[..at]) < most_in_order(routine, moves)
    }
  }

  if moves.is_empty() { return [] }
  earlier = moves[..moves.size - 1]
  if progress(routine, earlier) == progress(routine, moves) {
    marks = mark_counted(routine, earlier)
    proof passing_move(routine, moves, marks)
    return marks + [false]
  }

  prove every at in 0..moves.size {
    most_in_order(routine, moves[..at]) < most_in_order(routine, moves)
  } by {
    progress_is_never_lost(routine, earlier, at)
  }

  // The last move counts. It stands for the latest of her moves that it can, which leaves the most
  // of the routine for the moves before it to choose from.
  routine_rest = routine[..routine.size - 1]
  if routine[routine.size - 1] != moves[moves.size - 1] {
    marks = mark_counted(routine_rest, moves)
    proof passing_wanted(routine, moves, marks)
    return marks
  }

  marks = mark_counted(routine_rest, earlier)
  proof grows_by_one(routine_rest, moves)
  proof pairing(routine, moves, marks)
  marks + [true]
}
