// Finds the flourishes that the player came to believe in.
import ./attempt { Attempt }
import ./flourishes { can_be_removed, mark_counted }
import ./moves { Move }

// A flourish that seemed to work, because it was on the way to a bark. `leads_to` is the next move
// that did count. `attempt` and `position` say where it was, and count from 0.
pub data Sighting { move: Move, leads_to: Move, attempt: Int, position: Int }

// The same flourish before the same move, in more than one rewarded try.
pub data Superstition { move: Move, leads_to: Move, sightings: List<Sighting> }

// The tries that it was seen in, each once.
pub fn Superstition.attempts(self) -> List<Int> {
  @sightings.chunks_by(sighting => sighting.attempt).map(run => run[0].attempt)
}

// Whether the player really made this move in a rewarded try, and would have lost no progress
// without it.
spec fn was_useless(attempts: [Attempt], move: Move, sighting: Sighting) -> Bool {
  attempt = attempts.get(sighting.attempt) else return false
  attempt.is_rewarded()
    and attempt.moves.get(sighting.position) == move
    and can_be_removed(attempt.routine, attempt.moves, sighting.position)
}

// The most often believed come first.
pub fn find(attempts: [Attempt]) -> List<Superstition> {
  claim every superstition in result {
    superstition.sightings.size >= 1 and every sighting in superstition.sightings {
      was_useless(attempts, superstition.move, sighting)
    }
  }

  all = sightings_in(attempts)
  var found = List<Superstition>()
  for move in Move.all {
    for leads_to in Move.all {
      sightings = all.filter(it => it.move == move and it.leads_to == leads_to)
      if sightings.any(it => it.attempt != sightings[0].attempt) {
        found.push(Superstition { move, leads_to, sightings })
      }
    }
  }

  found.sort_by(superstition => -superstition.attempts().size)
  found
}

fn sightings_in(attempts: [Attempt]) -> List<Sighting> {
  claim every sighting in result { was_useless(attempts, sighting.move, sighting) }

  var sightings = List<Sighting>()
  for index, attempt in attempts {
    if not attempt.is_rewarded() { continue }
    is_counted = mark_counted(attempt.routine, attempt.moves)
    for position, move in attempt.moves {
      if is_counted[position] { continue }

      // What comes after the last bark is only exploring.
      gap = is_counted[position..].find(true) else break
      sightings.push(Sighting {
        move,
        leads_to: attempt.moves[position + gap],
        attempt: index,
        position,
      })
    }
  }

  sightings
}
