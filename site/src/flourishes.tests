import ./test_helpers/lessons { spell }

// Writes "x" for each move that counted, and "." for each flourish.
fn marks(routine: Str, moves: Str) -> Text {
  mark_counted(spell(routine), spell(moves)).map(it => if it { "x" } else { "." }).join("")
}

test "whatever comes before, between or after the routine's moves is a flourish" {
  expect marks("SBH", "LSRBLHS") == ".x.x.x."
  expect marks("SBH", "SBH") == "xxx"
  expect marks("SBH", "LR") == ".."
  expect marks("SBH", "") == ""
}

test "of two moves that could each be spared, only one is a flourish" {
  expect marks("SBH", "SSBH") == "x.xx"
  expect marks("SBH", "BSH") == "x.x"
}

test "the earliest moves count, whichever of the routine's they stand for" {
  expect marks("RSBSHB", "BRS") == "x.x"
  expect marks("LHSH", "SLH") == "x.x"
  expect marks("HBSBSH", "SHBS") == "x.xx"
}

test "a move that once seemed to help can turn out to be a flourish" {
  expect marks("SBH", "H") == "x"
  expect marks("SBH", "HSB") == ".xx"
  expect marks("RSBSHB", "BRSBS") == ".xxxx"
}

test "dropping any or all flourishes keeps the progress" (wanted: List<Move>, made: List<Move>) {
  (routine, moves) = (wanted.first_items(6), made.first_items(12))
  var counted = List<Move>()
  for at, is_counted in mark_counted(routine, moves) {
    if is_counted {
      counted.push(moves[at])
    } else {
      var shorter = moves.list()
      _ = shorter.remove(at)
      expect progress(routine, shorter) == progress(routine, moves)
    }
  }

  expect progress(routine, counted) == progress(routine, moves)
  expect counted.size == progress(routine, moves)
}

// Every way to count some of this many moves. One that counts a move comes before one that has
// been the same so far and doesn't.
fn choices_earliest_first(size: Int) -> List<List<Bool>> {
  List.filled_by(
    1 << size,
    skips => List.filled_by(size, at => (skips >> (size - 1 - at)) & 1 == 0),
  )
}

// Tries every choice of moves, and keeps the earliest of the largest that the routine has in order.
fn slow_mark_counted(routine: [Move], moves: [Move]) -> List<Bool> {
  var best = List.filled(moves.size, false), most = 0
  for choice in choices_earliest_first(moves.size) {
    var chosen = List<Move>(), found = 0
    for at, move in moves {
      if choice[at] { chosen.push(move) }
    }

    for move in routine {
      if chosen.get(found) == move { found += 1 }
    }

    if found == chosen.size and found > most { (best, most) = (choice, found) }
  }

  best
}

test "the marks agree with trying every choice" (wanted: List<Move>, made: List<Move>) {
  (routine, moves) = (wanted.first_items(6), made.first_items(10))
  expect mark_counted(routine, moves) == slow_mark_counted(routine, moves)
}
