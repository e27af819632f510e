import ./moves { Move }

// Storage, and the steps that a tab can take with it.
type Texts = Map<Text, Text>
type Deed = move(Move) | finish | give_up | write(Move) | clear | choose
data Step { number: u8, deed: Deed }

// There are a few more tricks than a diary keeps.
fn Step.trick(self) -> Trick { Trick { level: :gala, number: @number % 15 } }

fn Step.take_in(self, edit diary: Diary) {
  var lesson = diary.lesson_for(@trick())
  match @deed {
    :move(move) => _ = lesson.perform(move)
    :finish => lesson.finish_attempt()
    :give_up => lesson.give_up()
    :write(move) => return diary.record_slate(@trick(), [move], lesson)
    :clear => return diary.record_slate(@trick(), [], lesson)
    :choose => {}
  }

  diary.record(@trick(), lesson)
}

fn Step.writes_to(self, texts: Texts) -> List<Write> {
  var shelf = Shelf(texts)
  var diary = shelf.diary()
  @take_in(edit diary)
  if diary == shelf.diary() { [] } else { shelf.put(@trick(), diary) }
}

fn apply(edit texts: Texts, writes: [Write]) {
  for write in writes {
    if write.text is some(text) { texts[write.key] = text } else { texts.swap_remove(write.key) }
  }
}

// What an earlier version would have saved, after a move in so many tricks and then these steps.
fn old_diary(played: u8, steps: [Step]) -> Diary {
  var diary = Diary()
  for number in 0..played % 14 { Step { number, deed: :move(:bow) }.take_in(edit diary) }
  for step in steps { step.take_in(edit diary) }
  diary
}

fn expect_same(found: Diary, expected: Diary, trick: Trick) {
  expect found.lesson_for(trick) == expected.lesson_for(trick)
  expect (found.slate_for(trick) else []) == (expected.slate_for(trick) else [])
}

const tricks = List.filled_by(15, number => Trick { level: :gala, number: u32(number) })

test "an old diary opens as it was, and goes on just as one that's saved whole would" (
  played: u8,
  earlier: List<Step>,
  steps: List<Step>,
) {
  var whole = old_diary(played, earlier), texts = Texts()
  texts[old_key] = json.encode(whole)
  expect Shelf(texts).diary().unfinished() == whole.unfinished()
  for step in steps {
    apply(edit texts, step.writes_to(texts))
    step.take_in(edit whole)
    found = Shelf(texts).diary()
    for trick in tricks { expect_same(found, whole, trick) }
    expect found.unfinished() == whole.unfinished()

    // Nothing piles up.
    expect texts.size - 1 <= tricks.count(trick => found.knows(trick))
  }
}

test "of two steps at once in different tricks both stand, however their writes are mixed" (
  played: u8,
  are_old: Bool,
  earlier: List<Step>,
  racing: (Step, Step),
  turns: List<Bool>,
) {
  (first, second) = racing
  if first.trick() == second.trick() { return }
  var texts = Texts()
  if are_old { texts[old_key] = json.encode(old_diary(played, [])) }
  for number in 0..if are_old { 0 } else { played % 14 } {
    apply(edit texts, Step { number, deed: :move(:bow) }.writes_to(texts))
  }

  for step in earlier { apply(edit texts, step.writes_to(texts)) }
  before = Shelf(texts).diary()
  var (firsts, seconds) = (first.writes_to(texts), second.writes_to(texts))
  savers = [(first, firsts.size), (second, seconds.size)].filter(it => it.1 > 0).map(it => it.0)
  for is_first in turns {
    edit writes = if is_first { firsts } else { seconds }
    if not writes.is_empty() { apply(edit texts, [writes.remove(0)]) }
  }

  apply(edit texts, firsts + seconds)
  found = Shelf(texts).diary()
  for step in savers {
    var alone = copy before
    step.take_in(edit alone)
    expect_same(found, alone, step.trick())
  }

  // Any other is as it was, or has been dropped to make room for one of theirs.
  others = tricks.filter(trick => savers.all(step => step.trick() != trick))
  dropped = others.filter(trick => was_played_in(before, trick) and not found.knows(trick))
  for trick in others.filter(it => not dropped.has(it)) { expect_same(found, before, trick) }
  expect tricks.count(trick => was_played_in(found, trick)) <= 12
  expect dropped.size <= max(0, tricks.count(it => was_played_in(before, it)) + savers.size - 12)
}

fn was_played_in(diary: Diary, trick: Trick) -> Bool {
  diary.has_begun(trick) or not (diary.slate_for(trick) else []).is_empty()
}

test "a tab that still has an earlier version open goes on saving its own trick" {
  var old_tabs = old_diary(2, []), texts = Texts()
  texts[old_key] = json.encode(old_tabs)
  apply(edit texts, Step { number: 0, deed: :move(:spin) }.writes_to(texts))
  Step { number: 1, deed: :move(:header) }.take_in(edit old_tabs)
  texts[old_key] = json.encode(old_tabs)
  found = Shelf(texts).diary()
  expect tricks[..2].map(trick => found.lesson_for(trick).current.moves)
    == [[:bow, :spin], [:bow, :header]]
}

test "saves that are already in browsers open in the order of their serials" {
  var texts = Texts()
  for (key, code) in [("lessons/10/gala-1", "gala-1"), ("lessons/9/gala-2", "gala-2")] {
    texts[key] = """
      \{"entries":[\{"trick_code":"{code}","finished":[["header"]],"current":["spin"],
      "is_given_up":false,"slate":["bow"],"asks":[0,0]}],"cleared":[]}
      """
  }

  found = Shelf(texts).diary()
  expect found.unfinished() == tricks[1] and found.slate_for(tricks[2]) == [:bow]
  expect found.lesson_for(tricks[1]).fish() == 2
}

test "an amended save stands, unless the trick was saved at the same instant" {
  (is_old, is_raced, trick) = (each(false, true), each(false, true), tricks[0])
  (played, finish) = (Step { number: 0, deed: :move(:bow) }, Step { number: 0, deed: :finish })
  var texts = Texts()
  if is_old { texts[old_key] = json.encode(old_diary(1, [])) }
  if not is_old { apply(edit texts, played.writes_to(texts)) }
  apply(edit texts, Step { number: 1, deed: :choose }.writes_to(texts))
  var shelf = Shelf(texts)
  var diary = shelf.diary()
  finish.take_in(edit diary)
  if is_raced { apply(edit texts, played.writes_to(texts)) }
  apply(edit texts, [shelf.amend(trick, diary)])
  found = Shelf(texts).diary()
  expect found.lesson_for(trick).finished.size == if is_raced { 0 } else { 1 }
  expect found.unfinished() == if is_raced { trick } else { tricks[1] }
}

test "the keys and text that are stored stay as they've always been" {
  var texts = Texts()
  for step in [
    Step { number: 1, deed: :move(:header) },
    Step { number: 1, deed: :finish },
    Step { number: 1, deed: :write(:bow) },
    Step { number: 2, deed: :write(:spin) },
    Step { number: 2, deed: :clear },
  ] {
    apply(edit texts, step.writes_to(texts))
  }

  expect texts.keys() == ["lessons/3/gala-1", "lessons/5/gala-2"]
  expect texts.values() == [
    `{"entries":[{"trick_code":"gala-1","finished":[["header"]],"current":[],"is_given_up":false,`
      + `"slate":["bow"],"asks":[0,0]}],"cleared":[]}`,
    `{"entries":[{"trick_code":"gala-2","finished":[],"current":[],"is_given_up":false,`
      + `"slate":[],"asks":[0]}],"cleared":["gala-2"]}`,
  ]
}
