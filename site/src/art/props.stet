// The things that get thrown about.
import browser
import math { tau }
import ./pen { Pen, coral, cream, disc, gold, ink, oval, placed, shape }

pub const ball_radius = 18.0

pub fn draw_ball(pen: Pen, x: F64, y: F64, turn: F64) {
  placed(pen, x, y, turn: turn, () => {
    for panel, color in [coral, cream, gold, cream, "#1f7fc4", cream] {
      pen.fill_style = color
      pen.begin_path()
      pen.move_to(0, 0)
      pen.arc(0, 0, ball_radius, F64(panel) * tau / 6.0, F64(panel + 1) * tau / 6.0)
      pen.fill()
    }

    disc(pen, cream, 0.0, 0.0, 4.0)
  })
}

pub fn draw_fish(pen: Pen, x: F64, y: F64, turn: F64) {
  placed(pen, x, y, turn: turn, () => {
    shape(pen, "#e8772e", "M -10 0 L -23 -9 L -20 0 L -23 9 Z")
    oval(pen, "#ff9a47", 0.0, 0.0, 15.0, 7.5)
    disc(pen, ink, 8.0, -1.5, 1.7)
  })
}
