fn midway(move: Move) -> Pose { Motion { act: :move(move) }.pose(0.5) }

test "each move looks like its name" {
  expect midway(:left).place == -0.5 and midway(:right).place == 0.5
  expect midway(:spin).turn == pi
  expect midway(:bow).bend == 1.0
  expect midway(:header).ball_lift == 1.0
}

test "steps add up, and walking back undoes them" {
  left = Motion {}.then(:move(:left), 0.0, 1.0).then(:move(:left), 1.0, 1.0)
  expect left.then(:move(:bow), 2.0, 1.0).pose(9.0).place == -2.0
  expect left.then(:walk_back, 2.0, 1.0).pose(9.0).place == 0.0
}

test "every act ends standing easy, so the next can follow it" (act: Act, from: i8) {
  pose = Motion { act, from }.pose(1.0)
  for part in [pose.turn.sin(), pose.stride, pose.bend, pose.jump, pose.arms, pose.ball_lift] {
    expect part.is_near(0.0, 0.001)
  }
}
