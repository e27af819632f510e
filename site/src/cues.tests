import ./test_helpers/lessons { lesson_after, spell }

test "new moves join the try in hand until it has a finish" {
  var cues = Cues { waiting: [:move(:spin), :move(:bow)] }
  expect cues.open_size(3) == 5
  cues.add(:finish)
  cues.add(:move(:left))
  expect cues.open_size(3) == 1 and cues.moves_ahead() == [:spin, :bow]
}

test "dropping a try keeps the one that was typed after it" {
  var cues = Cues { waiting: [:move(:spin), :finish, :move(:left)] }
  cues.drop_attempt()
  expect cues.moves_ahead() == [:left]
  cues.drop_attempt()
  expect cues.next() is none
}

test "a request to go easier takes no room in a try, and outlasts the one before it" {
  var cues = Cues { waiting: [:move(:spin), :finish, :ask] }
  expect cues.open_size(3) == 0
  cues.add(:move(:left))
  cues.drop_attempt()
  expect cues.next() == Cue.ask and cues.open_size(0) == 1 and cues.moves_ahead() == [:left]
}

// Which of a move, Ta-da and Go easier can be added, as "STE", when her trick is "SLBH". The try in
// hand has had the moves in `made`, and `waiting` has been typed ahead.
fn allowed(tries: List<Text>, made: Str, waiting: Str) -> Text {
  var lesson = lesson_after("SLBH", tries), cues = Cues()
  lesson.replay(spell(made))
  for key in waiting.bytes {
    cues.add(if key == 'T' { :finish } else { :move(spell("{Char(key)}")[0]) })
  }

  choices: List<(Text, Cue)> = [("S", :move(:spin)), ("T", :finish), ("E", :ask)]
  choices.filter(it => cues.can_add(it.1, lesson)).map(it => it.0).join("")
}

test allowed {
  [], "", ""               => "S"
  [], "RRRR", "RRRR"       => "T"
  [], "SLBH", ""           => "T"
  [], "SL", "BHT"          => "SE"
  [], "SL", "BT"           => "S"
  [], "", "RTSLBHT"        => "S"
  ["SL"], "", ""           => "SE"
  ["SL"], "", "R"          => "ST"
  ["SL"], "R", "T"         => "SE"
  ["SLBH", "SLBH"], "", "" => ""
}
