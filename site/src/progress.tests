import ./test_helpers/lessons { spell }

fn score(routine: Str, moves: Str) -> Int { progress(spell(routine), spell(moves)) }

test "progress counts the routine's moves that come in order" {
  expect score("SBH", "") == 0
  expect score("SBH", "LRLR") == 0
  expect score("SBH", "SBH") == 3
  expect score("SBH", "LSRRBLHS") == 3
  expect score("SBH", "HBS") == 1
}

test "a missing move doesn't spoil the ones after it" {
  expect score("SBH", "BH") == 2
  expect score("SBH", "SH") == 2
}

test "an early guess at the last move doesn't block a better reading" {
  expect score("SBLH", "HSBL") == 3
}

test "a move counts once, however often it's done or wanted" {
  expect score("SBH", "SSSS") == 1
  expect score("SBS", "S") == 1
  expect score("SBS", "SS") == 2
}

// Tries every choice of the routine's moves, and keeps the largest that the player made in order.
fn slow_progress(routine: [Move], moves: [Move]) -> Int {
  var best = 0
  for choice in 0..(1 << routine.size) {
    var chosen = List<Move>(), found = 0
    for at, move in routine {
      if (choice >> at) & 1 == 1 { chosen.push(move) }
    }

    for move in moves {
      if chosen.get(found) == move { found += 1 }
    }

    if found == chosen.size { best = max(best, found) }
  }

  best
}

test "progress agrees with trying every choice" (routine: List<Move>, moves: List<Move>) {
  short = routine.first_items(7)
  expect progress(short, moves) == slow_progress(short, moves)
}
