test "a routine has its level's size, and no move twice running" (trick: Trick) {
  routine = trick.routine()
  expect routine.size == trick.level.routine_size
  for at in 1..routine.size { expect routine[at] != routine[at - 1] }
}

test "every level has plenty of routines" {
  for level in Level.all {
    var seen = Set<List<Move>>()
    for number in 0..200 { seen.add(Trick { level, number: u32(number) }.routine()) }
    expect seen.size > 50
  }
}

test "a trick can be read back from its code" (trick: Trick) {
  expect from_code(trick.code()) == trick
}

test "a damaged code is no trick" {
  for code in ["", "gala", "gala-", "gala--1", "gala-4294967296", "opera-7", "gala-7x"] {
    expect from_code(code) is none
  }
}
