// Sorts the moves of a try into those that counted and the flourishes that didn't.
import ./moves { Move }
import ./progress { is_within, most_in_order, progress }

pub spec fn can_be_removed(routine: [Move], moves: [Move], at: Int) -> Bool {
  0 <= at < moves.size
    and most_in_order(routine, moves[..at] + moves[at + 1..]) >= most_in_order(routine, moves)
}

// The moves that are left once all the flourishes have gone.
spec fn kept(moves: [Move], is_counted: [Bool]) -> [Move] {
  if moves.is_empty() or is_counted.size != moves.size { return [] }
  last = moves.size - 1
  earlier = kept(moves[..last], is_counted[..last])
  if is_counted[last] { earlier + [moves[last]] } else { earlier }
}

// Says of each move whether it counted. Where either of two moves would have done, the earlier one
// counts, since the later one added nothing when it was made.
pub fn mark_counted(routine: [Move], moves: [Move]) -> List<Bool> {
  claim result.size == moves.size

  // A flourish can be removed without losing any progress.
  claim every at in 0..moves.size { result[at] or can_be_removed(routine, moves, at) }

  // So can all of them together, and no more than that could go. This also shows that the count
  // is never too high, since these are that many moves which the routine and the player share.
  claim kept(moves, result).size == most_in_order(routine, moves)
  claim is_within(kept(moves, result), routine) and is_within(kept(moves, result), moves)

  if moves.is_empty() { return [] }
  earlier = moves[..moves.size - 1]
  if progress(routine, earlier) == progress(routine, moves) {
    return mark_counted(routine, earlier) + [false]
  }

  routine_rest = routine[..routine.size - 1]
  if progress(routine_rest, moves) == progress(routine, moves) {
    return mark_counted(routine_rest, moves)
  }

  mark_counted(routine_rest, earlier) + [true]
}
