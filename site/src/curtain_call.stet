// Once the lesson is over, the seal performs her trick, and then the player performs theirs.
import ./art/finale { Finale, Performer }
import ./flourishes { mark_counted }
import ./game
import ./motion { Act }
import ./moves { Move }
import ./roles
import ./scrolling
import ./sound
import ./timing

const act_seconds = 0.8
const beat = 1100ms

// This means nothing until the lesson is over.
pub var finale = opening()
var replays = 0

fn opening() -> Finale {
  Finale {
    began_at: timing.now(),
    is_won: game.lesson.status == :mastered,
    player: timing.scene.player,
  }
}

pub fn replay() {
  roles.take_lead()
  @replays += 1
  scrolling.show(:picture)
}

// The move that this performer is making now, if it's their turn.
pub fn position_of(performer: Performer) -> Int? {
  if @finale.star is some(star) and star == performer { @finale.position } else { none }
}

task perform {
  run while game.is_over
  restart on @replays, game.trick, game.lesson

  @finale = opening()
  await sleep(beat)
  routine = game.lesson.routine
  await take_turn(:seal, "What she had in mind", routine, routine.map(_ => true))
  if game.lesson.best_attempt() is some(best) {
    await take_turn(:player, "What you did", best.moves, mark_counted(routine, best.moves))
  }

  @finale.star = none
  @finale.caption = if @finale.is_won { "Good human!" } else { "Same time tomorrow?" }
}

fn take_turn(star: Performer, title: Str, moves: [Move], is_counted: [Bool]) {
  @finale.star = star
  @finale.caption = title
  await sleep(beat)
  for position, move in moves {
    @finale.position = position
    @finale.is_flourish = not is_counted[position]
    @finale.caption = if is_counted[position] { move.label } else { "A needless {move.noun}" }
    sound.play_move(move)
    await act_out(star, :move(move))
  }

  @finale = Finale { ..@finale, position: none, is_flourish: false, caption: "Ta-da!" }
  sound.play_ta_da()
  await act_out(star, :ta_da)
  await act_out(star, :walk_back)
}

fn act_out(star: Performer, act: Act) {
  match star {
    :seal => @finale.seal = @finale.seal.then(act, timing.now(), act_seconds)
    :player => @finale.player = @finale.player.then(act, timing.now(), act_seconds)
  }

  await sleep(beat)
}
