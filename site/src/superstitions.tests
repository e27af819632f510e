import ./test_helpers/lessons { initials_of, lesson_after }

// The routine is a spin, a bow, a header and a spin.
fn beliefs(tries: List<Text>) -> List<Text> {
  find(lesson_after("SBHS", tries).finished).map(it => {
    "{it.move.name} before {it.leads_to.name} in {it.attempts().map(at => "{at + 1}").join(" ")}"
  })
}

test "a flourish that's repeated on the way to a bark is a superstition" {
  expect beliefs(["LS", "LSB"]) == ["left before spin in 1 2"]
}

test "one that's made in just one try isn't, however often" { expect beliefs(["LLLS", "SB"]) == [] }

test "nor is one that never led to a bark" {
  expect beliefs(["SL", "SBL", "SBHL"]) == []
  expect beliefs(["SB", "LS", "LS"]) == []
}

test "the same move in two places is two different beliefs" {
  expect beliefs(["LS", "SLB"]) == []
  expect beliefs(["LSLB", "LSLB"]) == ["left before spin in 1 2", "left before bow in 1 2"]
}

test "a move of the routine is a superstition only where it's an extra" {
  expect beliefs(["SB", "SBH", "SBHS"]) == []
  expect beliefs(["SBBH", "SBBH"]) == ["bow before header in 1 2"]
}

test "a flourish leads to the next move that counted, past any other flourishes" {
  expect beliefs(["LRS", "RLS"]) == ["left before spin in 1 2", "right before spin in 1 2"]
}

test "a move that the earliest choice counts is no superstition, though it could be removed" {
  expect beliefs(["SSB", "SSB"]) == []
  expect beliefs(["SSBH", "SSBH"]) == ["spin before bow in 1 2"]
}

test "beliefs are ranked by how many tries had them, and not by how often they were made" {
  expect beliefs(["LLLSRB", "LLLSRB", "SRBH"])
    == ["right before bow in 1 2 3", "left before spin in 1 2"]
}

test "beliefs that were outgrown are kept, and the strongest comes first" {
  expect beliefs(["LS", "LSRB", "SRRBH", "SRBHS", "SBHS"])
    == ["right before bow in 2 3 4", "left before spin in 1 2"]
}

test "no belief is outgrown if the last try repeats one that it cites" (between: List<List<Move>>) {
  cited = each("LS", "LSB", "SRBH")
  tries = [cited, cited] + between.map(moves => initials_of(moves)) + [cited]
  attempts = lesson_after("SBHS", tries).finished
  for superstition in find(attempts) {
    is_repeated = superstition.attempts().any(at => attempts[at].moves == attempts.last()?.moves)
    expect not (is_repeated and superstition.is_outgrown(attempts))
  }
}
