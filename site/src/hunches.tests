import ./test_helpers/lessons { lesson_after, spell }

// What the slate says, and then each mark as its try, its move and its words.
fn read_out(slate: Str, lesson: Lesson) -> List<Text> {
  reading = check(spell(slate), lesson)
  var lines: List<Text> = [reading.finding.text(lesson.routine.size)]
  for index, attempt in lesson.finished {
    clash = reading.clashes[index] else continue
    lines.push("{index + 1} {attempt.moves[clash.at].label}: {clash.text()}")
  }

  lines
}

fn after_three_tries(slate: Str) -> List<Text> {
  read_out(slate, lesson_after("SLBH", ["RSB", "HLB", "BS"]))
}

test after_three_tries {
  "SLBH"  => ["Fits all your tries"]
  "SLBB"  => ["Fits all your tries"]
  "RLBH"  => ["Ruled out by try 1", "1 Step right: She'd have barked here"]
  "SBLH"  => ["Ruled out by try 2", "2 Bow: She wouldn't have barked here"]
  "SLBS"  => ["Ruled out by try 3", "3 Spin: She'd have barked here"]
  "SLBHH" => ["A hunch has 4 moves"]
  "RBS"   => ["A hunch has 4 moves"]
  ""      => ["A hunch has 4 moves"]
}

test "the latest try that rules a hunch out is named, and all of them are marked" {
  expect after_three_tries("RBSH") == [
    "Ruled out by try 3 and 2 more",
    "1 Step right: She'd have barked here",
    "2 Bow: She wouldn't have barked here",
    "3 Spin: She'd have barked here",
  ]
}

test "a try is checked at the standard that it was held to, after asking too" {
  lesson = lesson_after("SLBH", ["RSB", "E", "H"])
  expect read_out("SLBH", lesson) == ["Fits all your tries"]
  expect read_out("SLBB", lesson)
    == ["Ruled out by try 2", "2 Header: She wouldn't have barked here"]
}

test "the try in hand doesn't count" {
  var lesson = lesson_after("BHL", [])
  _ = lesson.perform(:spin)
  expect read_out("SHL", lesson) == ["No tries to check it against"]
  expect read_out("SH", lesson) == ["A hunch has 3 moves"]
  lesson.finish_attempt()
  expect read_out("SHL", lesson) == ["Ruled out by try 1", "1 Spin: She'd have barked here"]
}

test "a try that would have ended early under the hunch is marked where the barks first differ" {
  expect read_out("SSS", lesson_after("BHL", ["SSSB"]))
    == ["Ruled out by try 1", "1 Spin: She'd have barked here"]
}

// The model's progress tries every choice of the hunch's moves, and looks for it in the try.
fn slow_progress(hunch: [Move], moves: [Move]) -> Int {
  var most = 0
  for choice in 0..1 << hunch.size {
    var wanted = List<Move>(), found = 0
    for at, move in hunch {
      if (choice >> at) & 1 == 1 { wanted.push(move) }
    }

    for move in moves {
      if wanted.get(found) == move { found += 1 }
    }

    most = max(most, found)
  }

  most
}

fn slow_clash(hunch: [Move], attempt: Attempt) -> Clash? {
  barks = List.filled_by(attempt.moves.size, at => {
    reached = slow_progress(hunch, attempt.moves[..at + 1])
    reached >= attempt.standard and reached > slow_progress(hunch, attempt.moves[..at])
  })

  at = try List.filled_by(barks.size, at => barks[at] == attempt.is_barked[at]).find(false)
  Clash { at, would_bark: barks[at] }
}

type FourMoves = (Move, Move, Move, Move)

fn listed(moves: FourMoves) -> List<Move> { [moves.0, moves.1, moves.2, moves.3] }

test "the marks agree with a slow model, and her real trick gets none" (
  routine: FourMoves,
  hunch: FourMoves,
  tries: List<List<Move>>,
) {
  var lesson = Lesson(listed(routine), 8)
  for moves in tries {
    lesson.replay(moves)
    lesson.finish_attempt()
  }

  expect check(listed(hunch), lesson).clashes
    == lesson.finished.map(attempt => slow_clash(listed(hunch), attempt))
  expect check(listed(routine), lesson).finding
    == if lesson.finished.is_empty() { Finding.no_tries } else { Finding.fits }
}
