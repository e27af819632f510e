// The standard after each of these tries, for a routine of four moves.
fn standards(tries: [Int]) -> List<Int> {
  var coach = Coach(4), seen = List<Int>()
  for progress in tries {
    coach.review(progress)
    seen.push(coach.standard)
  }

  seen
}

test "she wants more once her standard has been met twice" {
  expect standards([1, 1, 2, 2]) == [1, 2, 2, 3]
  expect standards([1, 0, 1]) == [1, 1, 2]
}

test "beating the standard raises it at once, but by one move at a time" {
  expect standards([3, 3, 3, 3]) == [2, 3, 3, 4]
}

test "she eases off after every three misses in a row" {
  expect standards([3, 3, 0, 1, 2, 0, 0, 0]) == [2, 3, 3, 3, 2, 2, 2, 1]
}

test "a bark starts the count of misses again" {
  expect standards([2, 0, 0, 2, 0, 0, 0]) == [2, 2, 2, 2, 2, 2, 1]
}

test "a hit from before she eased off doesn't count toward raising it again" {
  expect standards([2, 2, 0, 0, 0, 1, 1]) == [2, 2, 2, 2, 1, 1, 2]
}

test "the standard stays between one move and the whole routine" {
  expect standards([0, 0, 0, 0]) == [1, 1, 1, 1]
  expect standards([4, 4, 4, 4, 4]) == [2, 3, 4, 4, 4]
}
