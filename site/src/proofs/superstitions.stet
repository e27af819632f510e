// What the proofs in superstitions.stet need, beyond the claims themselves.
part of superstitions

// Whether it cites just those of `all` that have its two moves, and they span two tries.
spec fn is_group(all: [Sighting], superstition: Superstition) -> Bool {
  sightings = superstition.sightings
  identical(
    sightings,
    all.filter(it => it.move == superstition.move and it.leads_to == superstition.leads_to),
  ) and any sighting in sightings { sighting.attempt != sightings[0].attempt }
}

// Numbers the pairs of moves in the order that `repeated` tries them.
spec fn rank(move: Move, leads_to: Move) -> Int { Int(move) * Move.all.size + Int(leads_to) }

// Whether `found` has a group for each repeated pair of moves that ranks below `done`, and no more.
spec fn has_groups(all: [Sighting], found: [Superstition], done: Int) -> Bool {
  (every group in found {
    is_group(all, group) and rank(group.move, group.leads_to) < done
  })
    and (every at, later in found {
      every earlier in 0..at {
        rank(found[earlier].move, found[earlier].leads_to) < rank(later.move, later.leads_to)
      }
    })
    and every a in all {
      every b in all {
        if a.move == b.move
            and a.leads_to == b.leads_to
            and a.attempt != b.attempt
            and rank(a.move, a.leads_to) < done {
          any group in found { is_of(a, group) }
        }
      }
    }
}
