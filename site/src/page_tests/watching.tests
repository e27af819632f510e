// Watching from another tab never changes what happens in a lesson.
import test_tabs { BrowserTab, becomes_true, css, wait }
import ../test_helpers/lessons { lesson_after, matinee }
import ../test_helpers/playing {
  current_tiles, fish, new_trick, notebook, open_game, open_trick, play, type_moves, write,
}
import ../test_helpers/storing { diary_in, hear_each_other, stored_in }

with test_tabs

// Each try ends by itself, which is when another tab may think that it has to finish it.
table Typed | keys: Str      | tries: List<Text> {
  win       | "SLBHTSLBHT"   | ["SLBH", "SLBH"]
  request   | "SLBHRTEHT"    | ["SLBH", "E", "H"]
  full      | "RRRRRRRRTSLT" | ["RRRRRRRR", "SL"]
}

fn wait_for_ending(player: BrowserTab, typed: Typed) {
  expect becomes_true(10s, () => {
    player.count(css(".current .tile:not(.ahead)")) == typed.tries[0].size
  })
}

fn expect_all_played(tabs: [BrowserTab], typed: Typed) {
  expected = lesson_after("SLBH", typed.tries)
  expect diary_in(tabs[0]).lesson_for(matinee) == expected
  for tab in tabs {
    expect fish(tab) == "{expected.fish()} fish" and tab.count(css(".ahead")) == 0
    expect tab.is_visible("Trained in 2 tries!") or notebook(tab).size == expected.finished.size
  }
}

type Arrival = opened | reloaded | back

test "however a tab comes to the lesson as a try is ending, all that was typed is played" {
  set_time_limit(120s)
  (typed, arrival) = (each(Typed.all), each(Arrival.all))
  (player, watcher) = (open_game(), open_trick("gala-1"))
  if arrival != :opened { watcher.visit("/?trick=matinee-12") }
  if arrival == :back { new_trick(watcher, "Gala") }
  type_moves(player, typed.keys)
  wait_for_ending(player, typed)
  match arrival {
    :opened => watcher.visit("/?trick=matinee-12")
    :reloaded => watcher.reload()
    :back => watcher.back()
  }

  wait(6s)
  expect_all_played([player, watcher], typed)
}

test "however late a watcher and the player hear of each other, all that was typed is played" {
  set_time_limit(120s)
  (typed, delay) = (each(Typed.all), each(1600ms, 6s))
  player = open_trick(matinee.code(), browser: "first", frame_rate: 1)
  watcher = open_trick(matinee.code(), browser: "second", frame_rate: 1)
  type_moves(player, typed.keys)
  wait_for_ending(player, typed)
  hear_each_other(player, watcher, Map())
  agreed = stored_in(player)

  // The watcher does hear of another trick's saves meanwhile.
  write(open_trick("gala-1", browser: "second", frame_rate: 1), "LRSBHLRSBH")
  wait(delay)
  hear_each_other(player, watcher, agreed)
  wait(6s)
  expect diary_in(player).lesson_for(matinee) == lesson_after("SLBH", typed.tries)
}

test "a move in the tab that finished a try still drops what the other had waiting" {
  player = open_game()
  type_moves(player, "SLBHTRRRRR")
  wait_for_ending(player, :win)
  watcher = open_game()
  wait(600ms)
  play(watcher, "B")
  for tab in [player, watcher] {
    expect notebook(tab).size == 1 and current_tiles(tab) == ["Bow"]
  }
}
