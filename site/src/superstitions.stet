// Finds the flourishes that the player came to believe in.
import ./attempt { Attempt }
import ./flourishes { can_be_removed, mark_counted }
import ./moves { Move }
import ./progress { most_in_order }

part proofs/superstitions

// A flourish that seemed to work, because it was on the way to a bark. `leads_to` is the next move
// that did count. `attempt` and `position` say where it was, and count from 0.
pub data Sighting { move: Move, leads_to: Move, attempt: Int, position: Int }

// The same flourish before the same move, in more than one rewarded try.
pub data Superstition { move: Move, leads_to: Move, sightings: List<Sighting> }

// The tries that it was seen in, each once.
pub fn Superstition.attempts(self) -> List<Int> {
  claim every attempt in result {
    any sighting in @sightings { sighting.attempt == attempt }
  }

  claim every sighting in @sightings { result.has(sighting.attempt) }
  claim if is_in_order(@sightings) {
    every at in 1..result.size { result[at - 1] < result[at] }
  }

  proof runs_ascend(@sightings)
  @sightings.chunks_by(sighting => sighting.attempt).map(run => run[0].attempt)
}

pub fn Superstition.is_outgrown(self, attempts: [Attempt]) -> Bool {
  // The player earned a bark without it, and never went back to it, even in a try that got none.
  claim result == any freed, attempt in attempts {
    attempt.is_rewarded()
      and every later in freed..attempts.size { not has_habit(attempts[later], self) }
  }

  last_rewarded = attempts.find_last_where(it => it.is_rewarded()) else return false
  not attempts[last_rewarded..].any(it => @shows_in(it))
}

fn Superstition.shows_in(self, attempt: Attempt) -> Bool {
  claim result == has_habit(attempt, self)

  is_counted = mark_counted(attempt.routine, attempt.moves)
  for position, move in attempt.moves {
    if is_counted[position] { continue }
    gap = is_counted[position..].find(true) else break
    if move == @move and attempt.moves[position + gap] == @leads_to { return true }
  }

  false
}

// Whether the player really made this move in a rewarded try, and would have lost no progress
// without it.
spec fn was_useless(attempts: [Attempt], move: Move, sighting: Sighting) -> Bool {
  attempt = attempts.get(sighting.attempt) else return false
  attempt.is_rewarded()
    and attempt.moves.get(sighting.position) == move
    and can_be_removed(attempt.routine, attempt.moves, sighting.position)
}

// To a proof this is none if memory runs out, and then `find` doesn't return either.
fn marks_of(attempt: Attempt) -> List<Bool>? { mark_counted(attempt.routine, attempt.moves) }

// Whether that move is at `position` and is a flourish, going by the earliest choice of moves, and
// `leads_to` is the first move after it that counted.
spec fn is_flourish_at(attempt: Attempt, position: Int, move: Move, leads_to: Move) -> Bool {
  is_counted = marks_of(attempt) else return false
  attempt.moves.get(position) == move and any next in position + 1..attempt.moves.size {
    is_counted[next]
      and attempt.moves[next] == leads_to
      and every at in position..next { not is_counted[at] }
  }
}

spec fn is_sighting(attempts: [Attempt], sighting: Sighting) -> Bool {
  attempt = attempts.get(sighting.attempt) else return false
  attempt.is_rewarded()
    and is_flourish_at(attempt, sighting.position, sighting.move, sighting.leads_to)
}

spec fn has_habit(attempt: Attempt, superstition: Superstition) -> Bool {
  any position in 0..attempt.moves.size {
    is_flourish_at(attempt, position, superstition.move, superstition.leads_to)
  }
}

spec fn is_of(sighting: Sighting, superstition: Superstition) -> Bool {
  sighting.move == superstition.move and sighting.leads_to == superstition.leads_to
}

spec fn comes_before(sighting: Sighting, attempt: Int, position: Int) -> Bool {
  sighting.attempt < attempt or (sighting.attempt == attempt and sighting.position < position)
}

spec fn is_in_order(sightings: [Sighting]) -> Bool {
  every at, later in sightings {
    every earlier in 0..at {
      comes_before(sightings[earlier], later.attempt, later.position)
    }
  }
}

// The most often believed come first.
pub fn find(attempts: [Attempt]) -> List<Superstition> {
  claim every superstition in result {
    superstition.sightings.size >= 1 and every sighting in superstition.sightings {
      was_useless(attempts, superstition.move, sighting)
    }
  }

  // Nobody is blamed for what they did after a try's last bark.
  claim every superstition in result {
    every sighting in superstition.sightings {
      attempts[sighting.attempt].is_barked[sighting.position + 1..].has(true)
    }
  }

  // Each cites all the sightings of its two moves and no others, once each and in order.
  claim every superstition in result {
    every sighting: Sighting {
      superstition.sightings.has(sighting)
        == (is_sighting(attempts, sighting) and is_of(sighting, superstition))
    }
  }

  claim every superstition in result { is_in_order(superstition.sightings) }

  // It takes two tries to make a superstition, and two are always enough.
  claim every superstition in result {
    any sighting in superstition.sightings { sighting.attempt != superstition.sightings[0].attempt }
  }

  claim every a: Sighting {
    every b: Sighting {
      if is_sighting(attempts, a)
          and is_sighting(attempts, b)
          and a.attempt != b.attempt
          and a.move == b.move
          and a.leads_to == b.leads_to {
        any superstition in result { is_of(a, superstition) }
      }
    }
  }

  // None is listed twice.
  claim every later in 0..result.size {
    every earlier in 0..later {
      result[earlier].move != result[later].move
        or result[earlier].leads_to != result[later].leads_to
    }
  }

  claim every at in 1..result.size { result[at - 1].attempts().size >= result[at].attempts().size }

  var found = repeated(sightings_in(attempts))
  found.sort_by(superstition => -superstition.attempts().size)
  found
}

// Gathers the sightings of each pair of moves that was seen in more than one try.
fn repeated(all: [Sighting]) -> List<Superstition> {
  claim has_groups(all, result, Move.all.size * Move.all.size)
  claim if is_in_order(all) {
    every group in result { is_in_order(group.sightings) }
  }

  var found = List<Superstition>()
  for row, move in Move.all {
    invariant has_groups(all, found, row * Move.all.size)

    for column, leads_to in Move.all {
      invariant has_groups(all, found, row * Move.all.size + column)

      sightings = all.filter(it => it.move == move and it.leads_to == leads_to)
      if sightings.any(it => it.attempt != sightings[0].attempt) {
        found.push(Superstition { move, leads_to, sightings })
      }
    }
  }

  found
}

fn sightings_in(attempts: [Attempt]) -> List<Sighting> {
  claim every sighting in result { was_useless(attempts, sighting.move, sighting) }
  claim every sighting in result { is_sighting(attempts, sighting) }
  claim every sighting in result {
    attempts[sighting.attempt].is_barked[sighting.position + 1..].has(true)
  }

  claim every sighting: Sighting {
    if is_sighting(attempts, sighting) { result.has(sighting) }
  }

  claim is_in_order(result)

  var sightings = List<Sighting>()
  for index, attempt in attempts {
    if not attempt.is_rewarded() { continue }
    is_counted = mark_counted(attempt.routine, attempt.moves)
    for position, move in attempt.moves {
      invariant is_in_order(sightings)
        and every seen in sightings { comes_before(seen, index, position) }
      invariant every seen: Sighting {
        if is_sighting(attempts, seen) and comes_before(seen, index, position) {
          sightings.has(seen)
        }
      }

      if is_counted[position] { continue }

      // What comes after the last bark is only exploring.
      gap = is_counted[position..].find(true) else break
      proof bark_is_to_come(attempt, position + gap)
      sightings.push(Sighting {
        move,
        leads_to: attempt.moves[position + gap],
        attempt: index,
        position,
      })
    }
  }

  sightings
}
