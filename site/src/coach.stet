// The seal's standard, and how each finished try moves it.

// Once the player has met the standard this often, that much is usual, and she wants more.
const hits_to_raise = 2

// After this many tries in a row with no bark, she asks for less.
const misses_to_ease = 3

pub type Coach {
  // How many of the routine's moves it takes to get a bark.
  pub readonly standard: Int,
  pub readonly routine_size: Int,
  // These count from when the standard was last set.
  pub readonly hits: Int = 0,
  pub readonly misses_in_a_row: Int = 0,
}
  // She never barks for nothing, and never asks for more than the routine has.
  claim 1 <= @standard <= @routine_size
  claim 0 <= @hits < hits_to_raise and 0 <= @misses_in_a_row < misses_to_ease

pub fn Coach.new(routine_size: Int) -> Coach {
  require routine_size >= 1

  Coach { standard: 1, routine_size }
}

// Takes in how far a finished try got.
pub fn Coach.review(edit self, progress: Int) {
  spec before = old self
  spec is_usual = progress > before.standard or (progress == before.standard and before.hits == 1)
  spec is_stuck = progress < before.standard and before.misses_in_a_row == 2
  claim @routine_size == before.routine_size
  claim (@standard > before.standard) == (is_usual and before.standard < @routine_size)
  claim (@standard < before.standard) == (is_stuck and before.standard > 1)

  // The standard never jumps, and never rises to more than one past what the player just did.
  claim before.standard - 1 <= @standard <= before.standard + 1
  claim @standard <= max(before.standard, progress + 1)

  if progress < @standard {
    @misses_in_a_row += 1
    if @misses_in_a_row == misses_to_ease {
      @misses_in_a_row = 0

      // If she can't ask for less, the standard stays, and so does a hit that was made at it.
      if @standard > 1 { self = reset_to(@standard - 1, @routine_size) }
    }
  } else {
    @misses_in_a_row = 0
    @hits += 1
    if progress > @standard or @hits == hits_to_raise {
      self = reset_to(@standard + 1, @routine_size)
    }
  }
}

// Lowers the standard because the player has asked her to.
pub fn Coach.ease(edit self) {
  require @standard > 1
  claim @standard == old @standard - 1 and @routine_size == old @routine_size
  claim @hits == 0 and @misses_in_a_row == 0

  self = reset_to(@standard - 1, @routine_size)
}

fn reset_to(standard: Int, routine_size: Int) -> Coach {
  Coach { standard: standard.clamp(1, routine_size), routine_size }
}
