// How close some moves come to the seal's routine.
import ./moves { Move }

// The definition of progress. Working back from the ends, a player's move can be passed over, a
// move of the routine can be passed over, or the two can be paired if they're the same.
pub spec fn most_in_order(routine: [Move], moves: [Move]) -> Int {
  claim 0 <= result <= min(routine.size, moves.size)

  if routine.is_empty() or moves.is_empty() { return 0 }
  (routine_rest, moves_rest) = (routine[..routine.size - 1], moves[..moves.size - 1])
  pair = if routine[routine.size - 1] == moves[moves.size - 1] { 1 } else { 0 }
  passing = max(most_in_order(routine_rest, moves), most_in_order(routine, moves_rest))
  max(passing, most_in_order(routine_rest, moves_rest) + pair)
}

// Counts the routine's moves that were performed in order. Other moves may come between them, and
// any of the routine's may be missing.
pub fn progress(routine: [Move], moves: [Move]) -> Int {
  claim result == most_in_order(routine, moves)

  // Item n is the progress through the routine's first n moves.
  var counts = List.filled(routine.size + 1, 0)
  for done in 0..moves.size {
    invariant every n in 0..=routine.size {
      counts[n] == most_in_order(routine[..n], moves[..done])
    }

    var next: List<Int> = [0]
    for at, wanted in routine {
      pair = if wanted == moves[done] { 1 } else { 0 }
      next.push(max(max(next[at], counts[at + 1]), counts[at] + pair))
    }

    counts = next
  }

  counts[routine.size]
}

// Whether `whole` has all of `part` in order, perhaps with other moves between.
pub spec fn is_within(part: [Move], whole: [Move]) -> Bool {
  if part.is_empty() { return true }
  if whole.is_empty() { return false }
  whole_rest = whole[..whole.size - 1]
  is_paired = part[part.size - 1] == whole[whole.size - 1]
  is_within(part, whole_rest) or (is_paired and is_within(part[..part.size - 1], whole_rest))
}

// The count is never too low: no sequence that the routine and the player share is longer.
pub proof fn misses_nothing(shared: [Move], routine: [Move], moves: [Move]) {
  claim if is_within(shared, routine) and is_within(shared, moves) {
    shared.size <= most_in_order(routine, moves)
  }

  if shared.is_empty() or routine.is_empty() or moves.is_empty() { return }
  misses_nothing(shared, routine[..routine.size - 1], moves)
  misses_nothing(shared, routine, moves[..moves.size - 1])
  misses_nothing(shared[..shared.size - 1], routine[..routine.size - 1], moves[..moves.size - 1])
}

// One more move, or one more of the routine, adds at most one to the progress.
pub proof fn grows_by_one(routine: [Move], moves: [Move]) {
  claim if not moves.is_empty() {
    most_in_order(routine, moves) <= most_in_order(routine, moves[..moves.size - 1]) + 1
  }

  claim if not routine.is_empty() {
    most_in_order(routine, moves) <= most_in_order(routine[..routine.size - 1], moves) + 1
  }

  if routine.is_empty() or moves.is_empty() { return }
  grows_by_one(routine[..routine.size - 1], moves)
  grows_by_one(routine, moves[..moves.size - 1])
}

// Later moves never take progress away.
pub proof fn progress_is_never_lost(routine: [Move], moves: [Move], done: Int) {
  require 0 <= done <= moves.size

  claim most_in_order(routine, moves[..done]) <= most_in_order(routine, moves)

  if done < moves.size {
    progress_is_never_lost(routine, moves[..moves.size - 1], done)
  }
}
