// Who finishes a try, when several tabs show it.
//
// The leading tab does, at its own pace. But a try that ends by itself is saved a moment before
// it's finished, and its tab may be closed by then. So any other tab stands in for the leader: at
// once if it has just opened the lesson, and after a wait if it's following.
//
// The leader may only be slow, so standing in isn't playing. The stand-in's save gives way to the
// leader's, and the leader goes on as if it hadn't heard of it.
import ./game
import ./lesson { Lesson }
import ./roles
import ./timing

// This is longer than a tab that's in view takes to finish its last move and a Ta-da.
const leaders_turn = 1500ms

pub fn finish_attempt() { game.finish_attempt(gives_way: not roles.is_leading) }

task stand_in {
  run while roles.is_following and game.lesson.must_finish()
  restart on game.lesson

  await sleep(leaders_turn)
  roles.catch_up()
  if not game.lesson.must_finish() { return }
  finish_attempt()
  timing.reset()
}

// Whether another tab has only finished the try that this one, as the leader, is about to.
pub fn is_by_stand_in(shared: Lesson) -> Bool {
  if not roles.is_leading or not game.lesson.must_finish() { return false }
  var finished = copy game.lesson
  finished.finish_attempt()
  shared == finished
}
