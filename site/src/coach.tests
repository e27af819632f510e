// The standard after each of these tries, for a routine of four moves.
fn standards(tries: [Int]) -> List<Int> {
  var coach = Coach(4), seen = List<Int>()
  for progress in tries {
    coach.review(progress)
    seen.push(coach.standard)
  }

  seen
}

test "she wants more once her standard has been met twice" {
  expect standards([1, 1, 2, 2]) == [1, 2, 2, 3]
  expect standards([1, 0, 1]) == [1, 1, 2]
}

test "beating the standard raises it at once, but by one move at a time" {
  expect standards([3, 3, 3, 3]) == [2, 3, 3, 4]
}

test "she eases off after every three misses in a row" {
  expect standards([3, 3, 0, 1, 2, 0, 0, 0]) == [2, 3, 3, 3, 2, 2, 2, 1]
}

test "a bark starts the count of misses again" {
  expect standards([2, 0, 0, 2, 0, 0, 0]) == [2, 2, 2, 2, 2, 2, 1]
}

test "a hit from before she eased off doesn't count toward raising it again" {
  expect standards([2, 2, 0, 0, 0, 1, 1]) == [2, 2, 2, 2, 1, 1, 2]
}

test "the standard stays between one move and the whole routine" {
  expect standards([0, 0, 0, 0]) == [1, 1, 1, 1]
  expect standards([4, 4, 4, 4, 4]) == [2, 3, 4, 4, 4]
}

test "a hit still counts after silences that couldn't lower her standard" {
  expect standards([1, 0, 0, 0, 1]) == [1, 1, 1, 1, 2]
}

// README's rule as it's worded, which looks back over the tries since the standard last moved.
fn slow_standards(tries: [Int]) -> List<Int> {
  var standard = 1, since = List<Int>(), seen = List<Int>()
  for progress in tries {
    since.push(progress)
    was = standard
    if progress > was or since.count(it => it == was) >= 2 { standard = min(was + 1, 4) }
    if since.last_items(3).count(it => it < was) == 3 { standard = max(was - 1, 1) }
    if standard != was { since.clear() }
    seen.push(standard)
  }

  seen
}

test "every run of seven tries moves her standard as the rule says" {
  for run in 0..5.pow(7) {
    tries = List.filled_by(7, at => run / 5.pow(at) % 5)
    expect standards(tries) == slow_standards(tries)
  }
}
