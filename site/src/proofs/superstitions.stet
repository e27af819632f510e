// What the proofs in superstitions.stet need, beyond the claims themselves.
part of superstitions

// Whether it cites just those of `all` that have its two moves, and they span two tries.
spec fn is_group(all: [Sighting], superstition: Superstition) -> Bool {
  sightings = superstition.sightings
  identical(
    sightings,
    all.filter(it => it.move == superstition.move and it.leads_to == superstition.leads_to),
  ) and any sighting in sightings { sighting.attempt != sightings[0].attempt }
}

// Numbers the pairs of moves in the order that `repeated` tries them.
spec fn rank(move: Move, leads_to: Move) -> Int { Int(move) * Move.all.size + Int(leads_to) }

// Whether `found` has a group for each repeated pair of moves that ranks below `done`, and no more.
spec fn has_groups(all: [Sighting], found: [Superstition], done: Int) -> Bool {
  (every group in found {
    is_group(all, group) and rank(group.move, group.leads_to) < done
  })
    and (every at, later in found {
      every earlier in 0..at {
        rank(found[earlier].move, found[earlier].leads_to) < rank(later.move, later.leads_to)
      }
    })
    and every a in all {
      every b in all {
        if a.move == b.move
            and a.leads_to == b.leads_to
            and a.attempt != b.attempt
            and rank(a.move, a.leads_to) < done {
          any group in found { is_of(a, group) }
        }
      }
    }
}

// In a rewarded try, she barks again whenever there's progress still to come.
proof fn bark_is_to_come(attempt: Attempt, done: Int) {
  require attempt.is_rewarded() and 0 <= done <= attempt.moves.size
  require most_in_order(attempt.routine, attempt.moves[..done])
    < most_in_order(attempt.routine, attempt.moves)
  decreases attempt.moves.size - done

  claim any at in done..attempt.moves.size { attempt.is_barked[at] }

  if most_in_order(attempt.routine, attempt.moves[..done + 1])
      < most_in_order(attempt.routine, attempt.moves) {
    bark_is_to_come(attempt, done + 1)
  } else {
    prove attempt.is_barked[done]
  }
}

// When sightings are in order, each run of them from one try is from a later try than the last.
proof fn runs_ascend(sightings: [Sighting]) {
  spec runs = sightings.chunks_by(sighting => sighting.attempt)

  decreases sightings.size

  claim if is_in_order(sightings) {
    every at in 1..runs.size { runs[at - 1][0].attempt < runs[at][0].attempt }
  }

  if not sightings.is_empty() { runs_ascend(sightings[runs[0].size..]) }
}
