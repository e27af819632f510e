test "new moves join the try in hand until it has a finish" {
  var cues = Cues { waiting: [:move(:spin), :move(:bow)] }
  expect cues.open_size(3) == 5
  cues.add(:finish)
  cues.add(:move(:left))
  expect cues.open_size(3) == 1 and cues.moves_ahead() == [:spin, :bow]
}

test "dropping a try keeps the one that was typed after it" {
  var cues = Cues { waiting: [:move(:spin), :finish, :move(:left)] }
  cues.drop_attempt()
  expect cues.moves_ahead() == [:left]
  cues.drop_attempt()
  expect cues.next() is none
}

test "a request to go easier takes no room in a try, and outlasts the one before it" {
  var cues = Cues { waiting: [:move(:spin), :finish, :ask] }
  expect cues.open_size(3) == 0
  cues.add(:move(:left))
  cues.drop_attempt()
  expect cues.next() == Cue.ask and cues.open_size(0) == 1 and cues.moves_ahead() == [:left]
}
