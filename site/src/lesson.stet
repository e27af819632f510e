// A lesson is all the tries at one trick, from the first move to the ending.
import ./attempt { Attempt, earns_bark }
import ./coach { Coach }
import ./moves { Move }
import ./progress { most_in_order }
import ./standard { standard_after, times_met, times_missed }

// Once could be a fluke.
const wholes_to_master = 2

pub type Status = learning | mastered | given_up

// Whether the try took no move after it was full, or after it had the whole trick in it.
spec fn has_no_overrun(attempt: Attempt, move_limit: Int) -> Bool {
  attempt.moves.size <= move_limit and every done in 0..attempt.moves.size {
    most_in_order(attempt.routine, attempt.moves[..done]) < attempt.routine.size
  }
}

pub type Lesson {
  pub readonly routine: List<Move>,
  pub readonly move_limit: Int,
  pub readonly coach: Coach,
  pub readonly finished: List<Attempt> = [],
  pub readonly current: Attempt,
  pub readonly status: Status = :learning,
}
  // The try in hand is always judged by her current standard, so she can't change it midway.
  claim @current.standard == @coach.standard
  // Her standard is the one that the finished tries call for, less one for each time that she has
  // been asked since, and so it was for each of them.
  claim @coach.standard == standard_after(@finished) - @current.asks
  claim every at, attempt in @finished {
    attempt.standard == standard_after(@finished[..at]) - attempt.asks
  }
  // Her counts start again when she's asked, and are otherwise right wherever they could move it.
  claim if @current.asks > 0 {
    @coach.hits == 0 and @coach.misses_in_a_row == 0
  } else {
    (@coach.standard == @routine.size or @coach.hits == times_met(@finished, @coach.standard))
      and (@coach.standard == 1
        or @coach.misses_in_a_row == times_missed(@finished, @coach.standard))
  }
  claim @current.routine == @routine and @coach.routine_size == @routine.size
  claim every attempt in @finished { attempt.routine == @routine }
  claim has_no_overrun(@current, @move_limit)
  claim every attempt in @finished {
    not attempt.moves.is_empty() and has_no_overrun(attempt, @move_limit)
  }
  // Nobody is told that they've mastered the trick until they've done all of it twice.
  claim (@status == :mastered)
    == (@finished.count(it => most_in_order(it.routine, it.moves) == it.routine.size) >= 2)
  // And no try comes after that.
  claim every at in 0..@finished.size {
    @finished[..at].count(it => most_in_order(it.routine, it.moves) == it.routine.size) < 2
  }
  // The ending shows only finished tries, so no move is left out of it.
  claim @status == :learning or @current.moves.is_empty()
  // She can't be asked to go easier once the trick is mastered.
  claim @status != :mastered or @current.asks == 0

pub fn Lesson.new(routine: [Move], move_limit: Int) -> Lesson {
  require 1 <= routine.size <= move_limit
  claim result.routine == routine and result.move_limit == move_limit
  claim result.status == :learning
    and result.finished.is_empty()
    and result.current.moves.is_empty()

  coach = Coach(routine.size)
  Lesson { routine, move_limit, coach, current: Attempt(routine, coach.standard) }
}

// Whether the try in hand can take no more moves.
pub fn Lesson.must_finish(self) -> Bool {
  claim result
    == (@current.moves.size == @move_limit
      or most_in_order(@routine, @current.moves) == @routine.size)

  @current.moves.size == @move_limit or @current.is_whole()
}

// She throws a fish with every bark.
pub fn Lesson.fish(self) -> Int {
  claim result == (@finished + [@current]).sum(attempt => attempt.is_barked.count(it => it))

  @finished.sum(attempt => attempt.barks()) + @current.barks()
}

// The latest of the tries that got furthest.
pub fn Lesson.best_attempt(self) -> Attempt? {
  claim (result is none) == @finished.is_empty()
  claim if result is some(best) {
    any at in 0..@finished.size {
      @finished[at] == best and every index, other in @finished {
        other.progress() < best.progress() or (other.progress() == best.progress() and index <= at)
      }
    }
  }

  most = try @finished.map(attempt => attempt.progress()).max()
  @finished.last_where(attempt => attempt.progress() == most)
}

// Whether this has all that `earlier` has, and anything more came afterward.
pub fn Lesson.goes_on_from(self, earlier: Lesson) -> Bool {
  claim if self == earlier { result }
  claim if earlier.status == :learning
      and earlier.finished.is_empty()
      and earlier.current.moves.is_empty() {
    result
  }

  if earlier.status != :learning {
    return @finished == earlier.finished
      and @current == earlier.current
      and @status == earlier.status
  }

  if not @finished.starts_with(earlier.finished) { return false }
  next = @finished.get(earlier.finished.size) else @current
  if earlier.current.moves.is_empty() { return next.asks >= earlier.current.asks }
  next.asks == earlier.current.asks and next.moves.starts_with(earlier.current.moves)
}

// Asks her to go easier. She does so only between tries, and never goes below one move.
pub fn Lesson.ask(edit self) {
  spec is_heeded =
    old @status == :learning and old @current.moves.is_empty() and old @coach.standard > 1
  claim if is_heeded {
    @coach.standard == old @coach.standard - 1
      and @coach.hits == 0
      and @coach.misses_in_a_row == 0
      and @current.asks == old @current.asks + 1
  } else {
    identical(self, old self)
  }

  claim identical(self, Lesson { ..old self, coach: @coach, current: @current })
  claim @goes_on_from(old self)

  // It never costs or earns a fish, makes a move, or changes a try that has begun.
  claim @finished == old @finished and @current.is_barked == old @current.is_barked
  claim @current.moves == old @current.moves
  claim @current.moves.is_empty() or @current == old @current

  if @status != :learning or not @current.moves.is_empty() or @coach.standard == 1 { return }
  @coach.ease()
  @current = Attempt(@routine, @coach.standard, asks: @current.asks + 1)
}

// Makes the requests that came before a saved try again.
pub fn Lesson.ask_again(edit self, times: Int) {
  spec is_fresh = old @status == :learning and old @current.moves.is_empty()
  claim identical(self, Lesson { ..old self, coach: @coach, current: @current })
  claim @current.moves == old @current.moves
  claim if times == 0 { identical(self, old self) }
  claim if is_fresh and 0 <= times < old @coach.standard {
    @current.asks == old @current.asks + times
  }

  // Saved text may have been written by hand, and she heeds none once she's down to one move.
  for _ in 0..min(times, @coach.standard - 1) { @ask() }
}

// Adds a move to the try in hand if it can take one, and returns whether she barks.
pub fn Lesson.perform(edit self, move: Move) -> Bool {
  spec is_open = old @status == :learning and not old @must_finish()
  claim if is_open {
    @current.moves == old @current.moves + [move]
  } else {
    identical(self, old self) and not result
  }

  claim identical(self, Lesson { ..old self, current: @current })
  claim @goes_on_from(old self)
  claim if result { most_in_order(@routine, @current.moves) >= @coach.standard }

  // It reports every bark, and the same one that the notebook will show.
  claim result == (is_open and earns_bark(@routine, @coach.standard, @current.moves))
  claim if is_open { @current.is_barked == old @current.is_barked + [result] }

  if @status != :learning or @must_finish() { return false }
  @current.perform(move)
}

// Makes a saved try's moves again.
pub fn Lesson.replay(edit self, moves: [Move]) {
  spec is_fresh = old @status == :learning and old @current.moves.is_empty()
  claim identical(self, Lesson { ..old self, current: @current })
  claim if moves.is_empty() { identical(self, old self) }
  claim every saved: Attempt {
    if is_fresh
        and saved.moves == moves
        and saved.routine == @routine
        and saved.standard == @coach.standard
        and saved.asks == old @current.asks
        and has_no_overrun(saved, @move_limit) {
      @current == saved
    }
  }

  for done, move in moves {
    invariant every saved: Attempt {
      if is_fresh
          and saved.moves == moves
          and saved.routine == @routine
          and has_no_overrun(saved, @move_limit) {
        @current.moves == moves[..done]
      }
    }

    _ = @perform(move)
  }
}

// Ends the try in hand, unless it hasn't begun. Only here does she move her standard unasked.
pub fn Lesson.finish_attempt(edit self) {
  spec has_begun = old @status == :learning and not old @current.moves.is_empty()
  claim if has_begun {
    @finished == old @finished + [old @current] and @current.moves.is_empty()
  } else {
    identical(self, old self)
  }

  claim if has_begun { @coach.standard == standard_after(@finished) }
  claim @routine == old @routine and @move_limit == old @move_limit
  claim (@status == :given_up) == (old @status == :given_up)
  claim @goes_on_from(old self)

  // She never asks for more after a silent try, or for less after one that she barked at.
  claim if old @current.is_rewarded() {
    old @coach.standard <= @coach.standard <= old @coach.standard + 1
  } else {
    old @coach.standard - 1 <= @coach.standard <= old @coach.standard
  }

  if @status != :learning or @current.moves.is_empty() { return }
  was_whole = @current.is_whole()
  var coach = @coach
  coach.review(@current.progress())
  @finished.push(@current)
  @current = Attempt(@routine, coach.standard)
  @coach = coach

  // Counting after every try would make a long lesson slow to bring back from the diary.
  if was_whole and @finished.count(attempt => attempt.is_whole()) >= wholes_to_master {
    @status = :mastered
  }
}

// Ends the lesson early. A try that was under way still goes in the record, and may even win.
pub fn Lesson.give_up(edit self) {
  claim @status != :learning and (old @status != :learning or @current.moves.is_empty())
  claim if old @status != :learning { identical(self, old self) }
  claim @finished
    == if old @current.moves.is_empty() { old @finished } else { old @finished + [old @current] }
  claim @routine == old @routine and @move_limit == old @move_limit
  claim @goes_on_from(old self)

  @finish_attempt()
  if @status == :learning { @status = :given_up }
}
