// Tabs with the same trick share one lesson.
import random
import test_tabs { BrowserTab, css, wait }
import ./helpers { initials_of }
import ./lesson { Lesson }
import ./moves { Move }
import ./playing { current_tiles, current_title, open_game, open_trick, play }
import ./trick { Trick }

with test_tabs

test "a key in a forgotten tab doesn't erase a win" {
  (first, forgotten) = (open_game(), open_game())
  for moves in ["RST", "SLBH", "SLBH"] { play(first, moves) }
  play(forgotten, "R")
  for tab in [first, forgotten] {
    tab.reload()
    expect tab.is_visible("Trained in 3 tries!") and tab.texts(css(".fish")) == ["8 fish"]
  }
}

test "giving up in a forgotten tab keeps the tries that another has made" {
  (first, forgotten) = (open_game(), open_game())
  play(first, "SLTS")
  playing.give_up(forgotten)
  wait(1s)
  for tab in [first, forgotten] {
    tab.reload()
    expect tab.is_visible("Untamed after 2 tries") and tab.texts(css(".fish")) == ["2 fish"]
  }
}

fn expect_shown(tab: BrowserTab, lesson: Lesson) {
  expect tab.texts(css(".fish")) == ["{lesson.fish()} fish"]
  tries = lesson.finished.size.with_noun("try", "tries")
  match lesson.status {
    :mastered => expect tab.is_visible("Trained in {tries}!")
    :given_up => expect tab.is_visible("Untamed after {tries}")
    :learning => {
      expect current_title(tab) == "Try {lesson.finished.size + 1}"
      expect current_tiles(tab).map(tile => tile.replace(", bark", ""))
        == lesson.current.moves.map(move => "{move.label}")
    }
  }
}

// `skill` in every four moves are the next of her routine, so that the better players master it.
test "whichever tab each step is taken in, both show the one lesson that the rules give" {
  set_time_limit(120s)
  (trick, skill) = (Trick { level: :rehearsal, number: 0 }, each(1..=4))
  tabs = [open_trick(trick.code()), open_trick(trick.code())]
  var lesson = Lesson(trick.routine(), trick.level.move_limit), rng = random.new(skill)
  for step in 0..=10 {
    if lesson.status != :learning { break }
    tab = tabs[rng.below(tabs.size)]
    if rng.below(8) == 0 { tab.reload() }
    if step == 10 {
      lesson.give_up()
      playing.give_up(tab)
      wait(1s)
    } else if rng.below(5) == 0 {
      lesson.finish_attempt()
      play(tab, "T")
    } else {
      hers = lesson.routine[lesson.current.progress()]
      move = if rng.below(4) < skill { hers } else { Move.all[rng.below(Move.all.size)] }
      _ = lesson.perform(move)
      if lesson.must_finish() { lesson.finish_attempt() }
      play(tab, initials_of([move]))
    }

    for either in tabs { expect_shown(either, lesson) }
  }
}
