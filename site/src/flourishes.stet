// Sorts the moves of a try into those that counted and the flourishes that didn't.
import ./moves { Move }
import ./progress { is_within, most_in_order, progress }

pub spec fn can_be_removed(routine: [Move], moves: [Move], at: Int) -> Bool {
  0 <= at < moves.size
    and most_in_order(routine, moves[..at] + moves[at + 1..]) >= most_in_order(routine, moves)
}

// The moves that are left once all the flourishes have gone.
spec fn kept(moves: [Move], is_counted: [Bool]) -> [Move] {
  if moves.is_empty() or is_counted.size != moves.size { return [] }
  last = moves.size - 1
  earlier = kept(moves[..last], is_counted[..last])
  if is_counted[last] { earlier + [moves[last]] } else { earlier }
}

// Whether these moves alone give the try's full progress, with none to spare.
spec fn is_full_choice(routine: [Move], moves: [Move], choice: [Bool]) -> Bool {
  choice.size == moves.size
    and kept(moves, choice).size == most_in_order(routine, moves)
    and is_within(kept(moves, choice), routine)
}

// Whether its first counted move comes no later than the other's first, its second no later than
// the other's second, and so on. Then it has counted at least as many at every point of the try.
spec fn is_as_early(choice: [Bool], other: [Bool]) -> Bool {
  choice.size == other.size and every done in 0..=choice.size {
    choice[..done].count(it => it) >= other[..done].count(it => it)
  }
}

// The same choice, with the move at `at` counted in place of the one at `later`.
spec fn swapped(choice: [Bool], at: Int, later: Int) -> [Bool] {
  require 0 <= at < later < choice.size

  choice[..at] + [true] + choice[at + 1..later] + [false] + choice[later + 1..]
}

// Says of each move whether it counted. Where either of two moves would have done, the earlier one
// counts, since the later one added nothing when it was made.
pub fn mark_counted(routine: [Move], moves: [Move]) -> List<Bool> {
  claim result.size == moves.size

  // A flourish can be removed without losing any progress.
  claim every at in 0..moves.size { result[at] or can_be_removed(routine, moves, at) }

  // So can all of them together, and no more than that could go. This also shows that the count
  // is never too high, since these are that many moves which the routine and the player share.
  claim kept(moves, result).size == most_in_order(routine, moves)
  claim is_within(kept(moves, result), routine) and is_within(kept(moves, result), moves)

  // Of all the choices of moves that would give the full progress, this is the earliest.
  claim every other: List<Bool> {
    if is_full_choice(routine, moves, other) { is_as_early(result, other) }
  }

  // So no flourish could have counted in place of a later move.
  claim every at in 0..moves.size {
    every later in at + 1..moves.size {
      if not result[at] and result[later] {
        not is_full_choice(routine, moves, swapped(result, at, later))
      }
    }
  }

  if moves.is_empty() { return [] }
  earlier = moves[..moves.size - 1]
  if progress(routine, earlier) == progress(routine, moves) {
    return mark_counted(routine, earlier) + [false]
  }

  routine_rest = routine[..routine.size - 1]
  if progress(routine_rest, moves) == progress(routine, moves) {
    return mark_counted(routine_rest, moves)
  }

  mark_counted(routine_rest, earlier) + [true]
}
