// The lesson in hand and its slate. The rules for changing them are in lesson.stet and slate.stet,
// and timing.stet says when each step is taken.
import ./address
import ./diary { Diary }
import ./lesson { Lesson }
import ./moves { Move }
import ./saved
import ./slate { Edit, Slate }
import ./trick { Trick }

pub var trick = address.opening_trick()
pub var lesson = saved.diary.lesson_for(@trick)
pub var slate = Slate(@trick.level.move_limit, saved.diary.slate_for(@trick) else [])

// What this tab had of each trick that it has left. Back returns to that if the diary has lost it.
data Left { lesson: Lesson, slate: List<Move> }

var left = Map<Trick, Left>()

pub live is_over = @lesson.status != :learning

tested claim @lesson.routine == @trick.routine() and @lesson.move_limit == @trick.level.move_limit
tested claim @slate.move_limit == @lesson.move_limit

fn recorded() -> Diary {
  var diary = saved.diary
  diary.record(@trick, @lesson, kept_slate: @slate.moves)
  diary
}

pub fn save() { saved.save(@trick, recorded()) }

// Returns whether she barks. The caller saves the move, so that her bark needn't wait for that.
pub fn perform(move: Move) -> Bool { @lesson.perform(move) }

// If it `gives_way`, any save of this trick that the tab hasn't heard of stands instead.
pub fn finish_attempt(gives_way: Bool) {
  @lesson.finish_attempt()
  if gives_way { saved.amend(@trick, recorded()) } else { save() }
}

pub fn ask() {
  @lesson.ask()
  save()
}

pub fn give_up() {
  @lesson.give_up()
  save()
}

// Returns whether the slate's moves changed.
pub fn edit_slate(change: Edit) -> Bool {
  if @is_over { return false }
  before = @slate.moves
  @slate.apply(change)
  if @slate.moves == before { return false }
  var diary = copy saved.diary
  diary.record_slate(@trick, @slate.moves, @lesson)
  saved.save(@trick, diary)
  true
}

pub fn place_cursor(place: Int) { @slate.place_cursor(place) }

// These two take what another tab has saved.
pub fn adopt_lesson(take shared: Lesson) { @lesson = shared }
pub fn adopt_slate(written: [Move]) { @slate.follow(written) }

// Even a trick that's drawn by chance may have been played, and then its lesson goes on.
pub fn switch_to(next: Trick) {
  @left[@trick] = Left { lesson: @lesson, slate: @slate.moves }
  limit = next.level.move_limit
  kept = @left.get(next) else Left { lesson: Lesson(next.routine(), limit), slate: [] }
  @trick = next
  @slate = Slate(limit, saved.diary.slate_for(next) else kept.slate)
  @lesson = if saved.diary.has_begun(next) { saved.diary.lesson_for(next) } else { kept.lesson }
}
