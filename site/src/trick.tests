test "a routine has its level's size, and no move twice running" (trick: Trick) {
  routine = trick.routine()
  expect routine.size == trick.level.routine_size
  for at in 1..routine.size { expect routine[at] != routine[at - 1] }
}

test "every level has plenty of routines" {
  for level in Level.all {
    var seen = Set<List<Move>>()
    for number in 0..200 { seen.add(Trick { level, number: u32(number) }.routine()) }
    expect seen.size > 50
  }
}
