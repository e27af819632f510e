// The lesson in hand, and the timing that plays it out. The rules are all in lesson.stet.
import browser
import storage
import ./address
import ./art/flag { Flag }
import ./art/scene { Scene }
import ./cues { Cue, Cues }
import ./diary { Diary }
import ./lesson { Lesson }
import ./motion { Act, Motion }
import ./moves { Move }
import ./saved
import ./scrolling
import ./slate { Edit, Slate }
import ./sound
import ./trick { Trick }

// The player hurries when more cues are waiting.
const easy_pace = 600ms
const quick_pace = 400ms

// This is longer than a tab that's in view takes to finish its last move and a Ta-da.
const other_tabs_turn = 1500ms

live other_tabs = storage.watch("lessons", on.outside_change: catch_up())

pub var trick = address.opening_trick()

pub var lesson = saved.diary.lesson_for(@trick)
pub var slate = Slate(@trick.level.move_limit, saved.diary.slate_for(@trick) else [])
pub var cues = Cues()
pub var scene = opening_scene(@lesson)

// What this tab had of each trick that it has left. Back returns to that if the diary has lost it.
data Left { lesson: Lesson, slate: List<Move> }

var left = Map<Trick, Left>()

// A tab is following if the lesson's latest step was taken in another, and leading if something
// has been asked of it since. Until either, it has only opened the lesson.
type Role = opened | leading | following

var role = Role.opened
pub live is_following = @role == :following

// The lesson is in its trick, and her flag is set to her standard.
tested claim @lesson.routine == @trick.routine() and @lesson.move_limit == @trick.level.move_limit
tested claim @slate.move_limit == @lesson.move_limit
tested claim @is_over or @scene.flag.standard == @lesson.coach.standard

pub live is_over = @lesson.status != :learning

pub live can_repeat = @cues.is_between_attempts(@lesson)

pub fn can_cue(cue: Cue) -> Bool { @cues.can_add(cue, @lesson) }

fn opening_scene(lesson: Lesson) -> Scene {
  (standard, moves) = (lesson.coach.standard, lesson.current.moves)
  Scene {
    flag: Flag { notches: lesson.routine.size, standard, previous: F64(standard) },
    player: Motion {
      from: moves.count(move => move == :right) - moves.count(move => move == :left),
    },
  }
}

fn recorded() -> Diary {
  var diary = saved.diary
  diary.record(@trick, @lesson, kept_slate: @slate.moves)
  diary
}

pub fn save() { saved.save(@trick, recorded()) }

// The tab that's playing may only be slow, so any other's finish gives way to its saves.
fn finish_try() {
  @lesson.finish_attempt()
  if @role == :leading { save() } else { saved.amend(@trick, recorded()) }
}

// Returns whether the slate's moves changed.
pub fn edit_slate(change: Edit) -> Bool {
  catch_up()
  if @is_over { return false }
  before = @slate.moves
  @slate.apply(change)
  if @slate.moves == before { return false }
  var diary = copy saved.diary
  diary.record_slate(@trick, @slate.moves, @lesson)
  saved.save(@trick, diary)
  true
}

pub fn place_cursor(place: Int) { @slate.place_cursor(place) }

// Tabs with the same trick share one lesson. If the diary has lost it, this tab keeps what it has.
fn follow() {
  if saved.diary.slate_for(@trick) is some(written) { @slate.follow(written) }
  if not saved.diary.has_begun(@trick) { return }
  shared = saved.diary.lesson_for(@trick)
  if shared == @lesson or is_own_finish(shared) { return }
  show(shared)
  @role = :following
}

// Whether another tab has only finished the try that this one is about to. Nothing was played
// there, so this one goes on at its own pace.
fn is_own_finish(shared: Lesson) -> Bool {
  if @role != :leading or not @lesson.must_finish() { return false }
  var finished = copy @lesson
  finished.finish_attempt()
  shared == finished
}

// A tab that the browser had frozen may have missed a save, so it looks before it does anything.
pub fn catch_up() {
  if saved.read_again() { follow() }
}

pub fn take_lead() { @role = :leading }

// Moves that were still waiting are never made.
fn show(take lesson: Lesson) {
  play_cues.stop()
  @cues = Cues()
  @lesson = lesson
  @scene = opening_scene(@lesson)
}

// The page may have been closed just as a try was ending.
task resume {
  play_cues()

  // A browser may keep a page that's left for another, and it has to come back as from a reload.
  window.on_pagehide(_ => show(@lesson))
  window.on_pageshow(_ => play_cues())
}

// The tab that made a try's last move finishes it, but that tab may have been closed.
task finish_abandoned_try {
  run while @is_following and @lesson.must_finish()
  restart on @lesson

  await sleep(other_tabs_turn)
  catch_up()
  if not @lesson.must_finish() { return }
  finish_try()
  @scene = opening_scene(@lesson)
}

// Even a trick that's drawn by chance may have been played, and then its lesson goes on.
pub fn turn_to(next: Trick) {
  catch_up()
  @left[@trick] = Left { lesson: @lesson, slate: @slate.moves }
  kept = @left.get(next) else Left { lesson: Lesson(next.routine(), next.level.move_limit), slate: [] }
  @trick = next
  @slate = Slate(next.level.move_limit, saved.diary.slate_for(next) else kept.slate)
  show(if saved.diary.has_begun(next) { saved.diary.lesson_for(next) } else { kept.lesson })
  @role = :opened
  play_cues()
}

// The time in seconds, as the scene counts it.
pub fn now() -> F64 { F64(Clock.monotonic_micros()) / 1_000_000.0 }

pub fn cue_move(move: Move) {
  catch_up()
  if not can_cue(:move(move)) { return }
  take_lead()
  @cues.add(:move(move))
  play_cues()
}

// Starts a try with these moves, and leaves it open for more.
pub fn cue_again(moves: [Move]) {
  catch_up()
  if not @can_repeat { return }
  scrolling.show(:try_in_hand)
  for move in moves { cue_move(move) }
}

pub fn cue_finish() {
  catch_up()
  if not can_cue(:finish) { return }
  take_lead()
  @cues.add(:finish)
  play_cues()
}

// Her standard changes only between tries, so a request waits for a Ta-da that's still to come.
pub fn cue_ask() {
  catch_up()
  if not can_cue(:ask) { return }
  take_lead()
  if @cues.has_finish() { @cues.add(:ask) } else { ask() }
}

fn ask() {
  @lesson.ask()
  save()
  @scene.flag.hoist(@lesson.coach.standard, now())
}

// Moves that were still waiting are never made.
pub fn give_up() {
  catch_up()
  if @is_over { return }
  take_lead()
  play_cues.stop()
  @cues = Cues()
  @lesson.give_up()
  save()
  begin(:walk_back, easy_pace)
  scrolling.show(:picture)
}

action play_cues() {
  skip if running

  while not @is_over and not @is_following {
    if scrolling.is_moving {
      await until not scrolling.is_moving
    } else if @lesson.must_finish() or @cues.next() is some(:finish) {
      await play_finish()
    } else if @cues.next() is some(:move(move)) {
      await play_move(move)
    } else if @cues.next() is some(:ask) {
      play_ask()
    } else {
      return
    }
  }
}

// A move counts at its height, so that's the moment at which she barks.
fn play_move(move: Move) {
  duration = if @cues.size() > 1 { quick_pace } else { easy_pace }
  begin(:move(move), duration)
  sound.play_move(move)
  await sleep(duration / 2)
  catch_up()
  if @is_following { return }
  @cues.drop_next()
  count_move(move)
  save()
  await sleep(duration / 2)
}

fn count_move(move: Move) {
  // She's heard for a move that earns it, and for no other.
  claim before sound.play_bark() { last Lesson.perform returned true }
  claim after Lesson.perform returned true { sound.play_bark called }

  if @lesson.perform(move) {
    @scene.barked_at = now()
    sound.play_bark()
  }
}

fn play_finish() {
  begin(:ta_da, easy_pace)
  sound.play_ta_da()
  await sleep(easy_pace)
  catch_up()
  if @is_following { return }
  @cues.drop_attempt()
  if not @lesson.current.is_rewarded() { @scene.sighed_at = now() }
  finish_try()
  if @is_over { sound.play_fanfare() }
  @scene.flag.hoist(@lesson.coach.standard, now())
  if @scene.player.to() != 0 {
    begin(:walk_back, easy_pace)
    await sleep(easy_pace)
  }
}

fn play_ask() {
  catch_up()
  if @is_following { return }
  @cues.drop_next()
  ask()
}

fn begin(act: Act, duration: Duration) {
  @scene.player = @scene.player.then(act, now(), F64(duration.ms()) / 1000.0)
}
