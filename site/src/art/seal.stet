// The seal, in her coach's cap and whistle. She's drawn facing right, and flipped to face left.
import browser
import ../layout { mix, rock }
import ../motion { Pose }
import ./pen { Pen, coral, cream, disc, gold, ink, line, oval, placed, shape }
import ./props { draw_ball }

const coat = "#66788c"
const shade = "#4d5e72"
const belly = "#b4c2cf"

// `facing` is -1 for left and 1 for right. `bark` and `droop` go from 0 to 1.
pub data Seal {
  pose: Pose = Pose {},
  facing: F64 = -1.0,
  bark: F64 = 0.0,
  droop: F64 = 0.0,
  has_ball: Bool = false,
}

pub fn draw(pen: Pen, seal: Seal, drift: F64) {
  pose = seal.pose
  x = rock.x - 8.0 + 44.0 * pose.place
  oval(pen, "rgb(60 45 35 / 0.22)", x, rock.y - 3.0, 66.0, 10.0)
  placed(pen, x, rock.y - 2.0 - 22.0 * pose.jump - 8.0 * seal.bark, scale: 1.12, () => {
    // She keeps some thickness when she's edge on.
    across = seal.facing * pose.turn.cos()
    pen.scale(max(across.abs(), 0.35).copysign(across), 1.0 + 0.012 * (drift * 1.8).sin())

    lowered = max(pose.bend, 0.25 * seal.droop)
    (head_x, head_y) = (mix(20.0, 72.0, lowered), mix(-122.0, -48.0, lowered))
    lift = max(seal.bark, if seal.has_ball { 1.6 * (1.0 - pose.bend) } else { 0.0 })
    tilt = 0.45 * pose.bend + 0.3 * seal.droop - 0.45 * lift
    draw_body(pen, head_x, head_y, max(seal.bark, pose.arms), drift)
    placed(pen, head_x, head_y, turn: tilt, () => draw_head(pen, seal, drift))
    if seal.has_ball {
      (nose_x, nose_y) = (head_x + 47.0 * tilt.cos(), head_y + 47.0 * tilt.sin())
      draw_ball(
        pen,
        nose_x,
        nose_y - 25.0 - 70.0 * pose.ball_lift,
        pose.turn + 2.0 * pose.ball_lift,
      )
    }
  })
}

fn draw_body(pen: Pen, head_x: F64, head_y: F64, flap: F64, drift: F64) {
  placed(pen, -66.0, -10.0, turn: 0.12 * (drift * 2.4).sin() + 0.5 * flap, () => {
    shape(pen, shade, "M 8 0 Q -8 -32 -32 -30 Q -28 -14 -18 -7 Q -34 -6 -40 6 Q -14 14 8 7 Z")
  })

  draw_flipper(pen, 38.0, -42.0, -0.45 - 1.3 * flap)
  shape(
    pen,
    coat,
    "M -74 -8 C -52 -22 -40 -66 -8 -80 L 44 -72 C 62 -40 54 0 14 0 H -62 Q -76 0 -74 -8 Z",
  )
  line(pen, coat, 56.0, "M 18 -52 L {head_x} {head_y}")
  oval(pen, belly, 31.0, -38.0, 19.0, 32.0)
  for (x, y) in [(-34.0, -30.0), (-22.0, -48.0), (-48.0, -16.0), (-20.0, -20.0)] {
    oval(pen, shade, x, y, 3.6, 2.4)
  }

  (neck_x, neck_y) = (mix(18.0, head_x, 0.55), mix(-52.0, head_y, 0.55))
  line(pen, coral, 2.5, "M {neck_x - 27.0} {neck_y} Q 10 -66 35 -58 L {neck_x + 27.0} {neck_y}")
  disc(pen, gold, 35.0, -52.0, 6.0)
  line(pen, gold, 5.0, "M 35 -56 h 11")
  draw_flipper(pen, 4.0, -44.0, 0.1 - 1.5 * flap)
}

fn draw_flipper(pen: Pen, x: F64, y: F64, turn: F64) {
  placed(pen, x, y, turn: turn, () => {
    shape(pen, shade, "M -10 0 Q 0 -10 10 0 Q 10 26 24 44 Q 6 50 -6 42 Q -14 20 -10 0 Z")
  })
}

fn draw_head(pen: Pen, seal: Seal, drift: F64) {
  oval(pen, coat, 2.0, 0.0, 32.0, 29.0)
  placed(pen, 12.0, 12.0, turn: 0.75 * seal.bark, () => {
    shape(pen, "#a83a45", "M 0 0 L 26 {-20.0 * seal.bark} L 28 2 Z")
    oval(pen, belly, 14.0, 4.0, 16.0, 6.5)
  })

  oval(pen, "#dde5ec", 28.0, 6.0, 20.0, 12.0)
  oval(pen, ink, 43.0, -1.0, 6.5, 5.0)
  line(
    pen,
    cream,
    1.3,
    "M 26 7 q -14 0 -26 8 M 27 11 q -12 4 -20 14 M 44 7 q 10 0 17 5 M 43 10 q 8 3 13 10",
  )

  is_blinking = drift.floor_mod(4.3) > 4.17
  for x in [6.0, 25.0] {
    if seal.bark > 0.3 {
      line(pen, ink, 2.8, "M {x - 5.0} -8 q 5 -7 10 0")
    } else if is_blinking or seal.droop > 0.3 {
      line(pen, ink, 2.8, "M {x - 5.0} -9 q 5 3 10 0")
    } else {
      oval(pen, "#101c26", x, -10.0, 5.2, 6.2)
      disc(pen, cream, x + 1.6, -12.2, 1.9)
    }
  }

  shape(pen, coral, "M -25 -17 C -24 -46 22 -48 25 -22 Z")
  line(pen, "#bf3d29", 5.0, "M -24 -18 L 24 -23 L 40 -22")
  disc(pen, cream, 5.0, -31.0, 4.0)
}
