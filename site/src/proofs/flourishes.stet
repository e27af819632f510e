// Why mark_counted finds the earliest choice. There's a lemma for each way that it recurses.
part of flourishes

// The start of a routine never gives more progress than the whole of it.
proof fn start_gives_no_more(routine: [Move], moves: [Move], size: Int) {
  require 0 <= size <= routine.size

  claim most_in_order(routine[..size], moves) <= most_in_order(routine, moves)

  if size < routine.size {
    start_gives_no_more(routine[..routine.size - 1], moves, size)
  }
}

proof fn kept_is_within(moves: [Move], choice: [Bool]) {
  require choice.size == moves.size

  claim is_within(kept(moves, choice), moves)
  claim kept(moves, choice).size == choice.count(it => it)

  if not moves.is_empty() {
    kept_is_within(moves[..moves.size - 1], choice[..moves.size - 1])
  }
}

// Without its last move, a full choice is still one, for as much of the routine as comes before
// the move that it stood for. So it's no earlier than the marks for the moves before the last.
proof fn leads_before_last(
  routine: [Move],
  moves: [Move],
  marks: [Bool],
  room: Int,
  other: [Bool],
  size: Int,
) {
  require not moves.is_empty() and 0 <= room <= routine.size and 0 <= size <= routine.size
  require is_earliest(routine[..room], moves[..moves.size - 1], marks)
  require is_full_choice(routine[..size], moves, other)
  require size <= room or (size == room + 1 and other[moves.size - 1])
  decreases size

  claim is_as_early(marks, other[..moves.size - 1])

  last = moves.size - 1
  earlier = kept(moves[..last], other[..last])
  kept_is_within(moves[..last], other[..last])
  if not other[last] {
    misses_nothing(earlier, routine[..size], moves[..last])
  } else if routine[size - 1] == moves[last] and is_within(earlier, routine[..size - 1]) {
    // The last move stood for the last of hers, so the others are a full choice for the rest.
    prove is_full_choice(routine[..room][..size - 1], moves[..last], other[..last])
  } else {
    kept_is_within(moves, other)
    leads_before_last(routine, moves, marks, room, other, size - 1)
  }
}

// The marks stay the earliest when a last move that adds no progress is a flourish.
proof fn passing_move(routine: [Move], moves: [Move], marks: [Bool]) {
  require not moves.is_empty() and marks.size == moves.size - 1
  require is_earliest(routine, moves[..moves.size - 1], marks)
  require kept(moves[..moves.size - 1], marks).size == most_in_order(routine, moves)

  claim is_earliest(routine, moves, marks + [false])

  kept_is_within(moves[..moves.size - 1], marks)
  prove every size in 0..=routine.size {
    every other: List<Bool> {
      if is_full_choice(routine[..size], moves, other) { is_as_early(marks + [false], other) }
    }
  } by {
    leads_before_last(routine, moves, marks, routine.size, other, size)
    kept_is_within(moves, other)
    start_gives_no_more(routine, moves, size)
  }
}

// They do when the last move has to count, and her last move is passed over for being different.
proof fn passing_wanted(routine: [Move], moves: [Move], marks: [Bool]) {
  require not moves.is_empty() and not routine.is_empty()
  require routine[routine.size - 1] != moves[moves.size - 1]
  require most_in_order(routine, moves[..moves.size - 1]) < most_in_order(routine, moves)
  require is_earliest(routine[..routine.size - 1], moves, marks)

  claim is_earliest(routine, moves, marks)

  prove every size in 0..=routine.size {
    every other: List<Bool> {
      if is_full_choice(routine[..size], moves, other) { is_as_early(marks, other) }
    }
  } by {
    if size == routine.size {
      kept_is_within(moves[..moves.size - 1], other[..moves.size - 1])
      misses_nothing(kept(moves, other), routine, moves[..moves.size - 1])
    }
  }
}

// And they do when the last move has to count, and stands for her last.
proof fn pairing(routine: [Move], moves: [Move], marks: [Bool]) {
  require not moves.is_empty() and not routine.is_empty() and marks.size == moves.size - 1
  require most_in_order(routine, moves[..moves.size - 1]) < most_in_order(routine, moves)
  require is_earliest(routine[..routine.size - 1], moves[..moves.size - 1], marks)
  require kept(moves[..moves.size - 1], marks).size + 1 == most_in_order(routine, moves)

  claim is_earliest(routine, moves, marks + [true])

  rest = routine[..routine.size - 1]
  kept_is_within(moves[..moves.size - 1], marks)
  prove every size in 0..=routine.size {
    every other: List<Bool> {
      if is_full_choice(routine[..size], moves, other) { is_as_early(marks + [true], other) }
    }
  } by {
    kept_is_within(moves[..moves.size - 1], other[..moves.size - 1])
    misses_nothing(kept(moves, other), routine, moves[..moves.size - 1])
    leads_before_last(routine, moves, marks, rest.size, other, size)
    kept_is_within(moves, other)
    start_gives_no_more(routine, moves, size)
  }
}
