// What her standard should be, going only by the record of finished tries. The coach keeps running
// counts in place of this, and Lesson claims that the two agree.
import ./attempt { Attempt }
import ./progress { most_in_order }

spec fn is_met(attempt: Attempt) -> Bool {
  most_in_order(attempt.routine, attempt.moves) >= attempt.standard
}

// How often this standard has been met since she last moved to it.
pub spec fn times_met(tries: [Attempt], standard: Int) -> Int {
  latest = tries.last() else return 0
  if latest.standard != standard { return 0 }
  earlier = if latest.asks > 0 { 0 } else { times_met(tries[..tries.size - 1], standard) }
  earlier + if is_met(latest) { 1 } else { 0 }
}

// How many of the latest tries in a row have fallen short of this standard since she moved to it.
pub spec fn times_missed(tries: [Attempt], standard: Int) -> Int {
  latest = tries.last() else return 0
  if latest.standard != standard or is_met(latest) { return 0 }
  if latest.asks > 0 { 1 } else { times_missed(tries[..tries.size - 1], standard) + 1 }
}

// It starts at one move. It rises by one when it's beaten or has been met twice, and falls by one
// after three silent tries in a row. This is where it stands before she's asked to go easier.
pub spec fn standard_after(tries: [Attempt]) -> Int {
  latest = tries.last() else return 1
  was = latest.standard
  is_beaten = most_in_order(latest.routine, latest.moves) > was
  if was < latest.routine.size and (is_beaten or times_met(tries, was) >= 2) { return was + 1 }
  if was > 1 and times_missed(tries, was) >= 3 { return was - 1 }
  was
}
