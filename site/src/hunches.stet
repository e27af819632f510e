// Checks a guess at her trick against the notebook, without giving the trick away.
import ./attempt { Attempt, earns_bark }
import ./lesson { Lesson }
import ./moves { Move }

// The first move of a try at which she'd have answered differently.
pub data Clash { at: Int, would_bark: Bool }

// `latest` is a position among the finished tries.
pub type Finding = not_a_hunch | no_tries | fits | ruled_out(latest: Int, others: Int)

// `clashes` has an item for each finished try.
pub data Reading { finding: Finding, clashes: List<Clash?> }

// Whether she'd have answered this move as she did, had the hunch been her trick.
spec fn agrees_at(hunch: [Move], attempt: Attempt, at: Int) -> Bool {
  0 <= at < attempt.moves.size
    and attempt.is_barked[at] == earns_bark(hunch, attempt.standard, attempt.moves[..at + 1])
}

spec fn rules_out(attempt: Attempt, hunch: [Move]) -> Bool {
  any at in 0..attempt.moves.size { not agrees_at(hunch, attempt, at) }
}

fn first_clash(hunch: [Move], attempt: Attempt) -> Clash? {
  claim (result is not none) == rules_out(attempt, hunch)
  claim if result is some(clash) {
    0 <= clash.at < attempt.moves.size
      and not agrees_at(hunch, attempt, clash.at)
      and clash.would_bark == not attempt.is_barked[clash.at]
      and every at in 0..clash.at { agrees_at(hunch, attempt, at) }
  }

  var imagined = Attempt(hunch, attempt.standard)
  for at, move in attempt.moves {
    would_bark = imagined.perform(move)
    if would_bark != attempt.is_barked[at] { return Clash { at, would_bark } }
  }

  none
}

pub fn check(slate: [Move], lesson: Lesson) -> Reading {
  spec tries = lesson.finished
  spec is_hunch = slate.size == lesson.routine.size
  claim result.clashes
    == tries.map(attempt => if is_hunch { first_clash(slate, attempt) } else { none })
  claim match result.finding {
    :not_a_hunch => not is_hunch
    :no_tries => is_hunch and tries.is_empty()
    :fits => is_hunch and not tries.is_empty() and tries.all(it => not rules_out(it, slate))
    :ruled_out(latest, others) => is_hunch
      and 0 <= latest < tries.size
      and rules_out(tries[latest], slate)
      and tries[latest + 1..].all(it => not rules_out(it, slate))
      and others + 1 == tries.count(it => rules_out(it, slate))
  }

  // Nobody is ever talked out of her real trick.
  claim if slate == lesson.routine {
    result.finding is :fits | :no_tries and result.clashes.all(clash => clash is none)
  }

  if slate.size != lesson.routine.size {
    return Reading { finding: :not_a_hunch, clashes: lesson.finished.map(_ => none) }
  }

  clashes = lesson.finished.map(attempt => first_clash(slate, attempt))
  finding: Finding = match clashes.find_last_where(clash => clash is not none) {
    some(latest) => :ruled_out(latest, clashes.count(clash => clash is not none) - 1)
    none => if clashes.is_empty() { :no_tries } else { :fits }
  }

  Reading { finding, clashes }
}

spec fn look_alike(one: Attempt, other: Attempt) -> Bool {
  one.moves == other.moves and one.standard == other.standard and one.is_barked == other.is_barked
}

// Two lessons of one size whose notebooks look alike get the same reading, whatever their tricks.
pub proof fn gives_nothing_away(slate: [Move], one: Lesson, other: Lesson) {
  require one.routine.size == other.routine.size and one.finished.size == other.finished.size
  require every at, attempt in one.finished { look_alike(attempt, other.finished[at]) }

  claim check(slate, one) == check(slate, other)
}

pub fn Finding.text(self, routine_size: Int) -> Text {
  match self {
    :not_a_hunch => "A hunch has {routine_size} moves"
    :no_tries => "No tries to check it against"
    :fits => "Fits all your tries"
    :ruled_out(latest, 0) => "Ruled out by try {latest + 1}"
    :ruled_out(latest, others) => "Ruled out by try {latest + 1} and {others} more"
  }
}

pub fn Clash.text(self) -> Str {
  if @would_bark { "She'd have barked here" } else { "She wouldn't have barked here" }
}
