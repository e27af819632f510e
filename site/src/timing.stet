// Takes what the player asks for, and plays it out one cue at a time, with its picture and sounds.
import browser
import ./art/flag { Flag }
import ./art/scene { Scene }
import ./cues { Cue, Cues }
import ./finishing
import ./game
import ./lesson { Lesson }
import ./motion { Act, Motion }
import ./moves { Move }
import ./roles
import ./scrolling
import ./sound

// The player hurries when more cues are waiting.
const easy_pace = 600ms
const quick_pace = 400ms

pub var cues = Cues()
pub var scene = opening_scene(game.lesson)

pub live can_repeat = @cues.is_between_attempts(game.lesson)

tested claim game.is_over or @scene.flag.standard == game.lesson.coach.standard

// All that the player can do to a lesson. `repeat` starts a try with its moves, and leaves it open.
pub type Input = cue(Cue) | repeat(List<Move>) | give_up

pub fn allows(input: Input) -> Bool {
  match input {
    :cue(cue) => @cues.can_add(cue, game.lesson)
    :repeat(_) => @can_repeat
    :give_up => not game.is_over
  }
}

// An input is judged by the lesson as it's saved now, and one that's allowed makes this tab lead.
pub fn accept(input: Input) {
  roles.catch_up()
  if not allows(input) { return }
  roles.take_lead()
  match input {
    // Her standard changes only between tries, so a request waits just for a Ta-da that's to come.
    :cue(:ask) if not @cues.has_finish() => ask()
    :cue(cue) => queue_up([cue])
    :repeat(moves) => {
      scrolling.show(:try_in_hand)
      queue_up(moves.map(move => Cue.move(move)))
    }
    :give_up => {
      drop_cues()
      game.give_up()
      begin(:walk_back, easy_pace)
      scrolling.show(:picture)
    }
  }
}

fn queue_up(cues: [Cue]) {
  for cue in cues { @cues.add(cue) }
  play_cues()
}

// Moves that were still waiting are never made.
fn drop_cues() {
  play_cues.stop()
  @cues = Cues()
}

// Shows the lesson as a reload would, with nothing waiting and nobody in mid-move.
pub fn reset() {
  drop_cues()
  @scene = opening_scene(game.lesson)
}

fn opening_scene(lesson: Lesson) -> Scene {
  (standard, moves) = (lesson.coach.standard, lesson.current.moves)
  Scene {
    flag: Flag { notches: lesson.routine.size, standard, previous: F64(standard) },
    player: Motion {
      from: moves.count(move => move == :right) - moves.count(move => move == :left),
    },
  }
}

// The page may have been closed just as a try was ending.
task resume {
  play_cues()

  // A browser may keep a page that's left for another, and it has to come back as from a reload.
  window.on_pagehide(_ => reset())
  window.on_pageshow(_ => play_cues())
}

pub action play_cues() {
  skip if running

  while not game.is_over and not roles.is_following {
    if scrolling.is_moving {
      await until not scrolling.is_moving
    } else if game.lesson.must_finish() {
      await play(:finish)
    } else {
      await play(@cues.next() else return)
    }
  }
}

// A cue is acted out before it counts, and by then another tab may have taken the lead.
fn play(cue: Cue) {
  pace = if cue is :move(_) and @cues.size() > 1 { quick_pace } else { easy_pace }
  await lead_up_to(cue, pace)
  roles.catch_up()
  if not roles.is_following { await count(cue, pace) }
}

fn lead_up_to(cue: Cue, pace: Duration) {
  match cue {
    :move(move) => {
      begin(:move(move), pace)
      sound.play_move(move)

      // A move counts at its height, so that's the moment at which she barks.
      await sleep(pace / 2)
    }
    :finish => {
      begin(:ta_da, pace)
      sound.play_ta_da()
      await sleep(pace)
    }
    :ask => {}
  }
}

fn count(cue: Cue, pace: Duration) {
  match cue {
    :move(move) => {
      @cues.drop_next()
      count_move(move)
      game.save()
      await sleep(pace / 2)
    }
    :finish => {
      @cues.drop_attempt()
      finish()
      if @scene.player.to() != 0 {
        begin(:walk_back, pace)
        await sleep(pace)
      }
    }
    :ask => {
      @cues.drop_next()
      ask()
    }
  }
}

fn count_move(move: Move) {
  // She's heard for a move that earns it, and for no other.
  claim before sound.play_bark() { last Lesson.perform returned true }
  claim after Lesson.perform returned true { sound.play_bark called }

  if game.perform(move) {
    @scene.barked_at = now()
    sound.play_bark()
  }
}

fn finish() {
  if not game.lesson.current.is_rewarded() { @scene.sighed_at = now() }
  finishing.finish_attempt()
  if game.is_over { sound.play_fanfare() }
  hoist_flag()
}

fn ask() {
  game.ask()
  hoist_flag()
}

fn hoist_flag() { @scene.flag.hoist(game.lesson.coach.standard, now()) }

fn begin(act: Act, duration: Duration) {
  @scene.player = @scene.player.then(act, now(), F64(duration.ms()) / 1000.0)
}

// The time in seconds, as the scene counts it.
pub fn now() -> F64 { F64(Clock.monotonic_micros()) / 1_000_000.0 }
