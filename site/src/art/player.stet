// The player: a pool keeper in yellow boots, with a ball to balance.
import browser
import ../layout { Point, mix, on_deck, rock, scale_at }
import ../motion { Pose }
import ./pen { Pen, coral, cream, disc, gold, ink, line, oval, placed, shape, slab }
import ./props { ball_radius, draw_ball }

const skin = "#e0a074"
const hair = "#4b2c20"
const navy = "#27496d"
const hip_height = 54.0
const head_radius = 22.0

// The middle of the head is this far above the hips.
const head_height = 72.0

// Where to throw a fish.
pub fn mouth(pose: Pose) -> Point {
  feet = on_deck(pose.place)
  Point { x: feet.x, y: feet.y - (hip_height + head_height - 10.0) * scale_at(feet) }
}

pub fn draw(pen: Pen, pose: Pose, drift: F64, is_gaping: Bool = false, has_ball: Bool = true) {
  feet = on_deck(pose.place)

  // The player looks and bows toward the seal. This is -1 if she's to the left, and 1 to the right.
  toward = ((rock.x - feet.x) / 30.0).clamp(-1.0, 1.0)
  lean = 1.35 * pose.bend * toward + 0.025 * (drift * 2.1).sin()

  // A bow is seen from the side.
  turned = Pose { ..pose, turn: pose.turn + 1.15 * pose.bend * toward }
  placed(pen, feet.x, feet.y, scale: scale_at(feet), () => {
    oval(pen, "rgb(90 50 20 / 0.22)", 0.0, 0.0, 32.0 - 10.0 * pose.jump, 8.0)
    placed(pen, -12.0 * pose.bend * toward, -hip_height - 26.0 * pose.jump, () => {
      draw_legs(pen, turned, toward)
      placed(pen, 0.0, 0.0, turn: lean, () => {
        draw_body(pen, turned)
        placed(pen, 0.0, -head_height, () => draw_head(pen, turned.turn + 0.4 * toward, is_gaping))
      })

      if has_ball { balance_ball(pen, pose, lean, drift) }
    })
  })
}

fn draw_legs(pen: Pen, pose: Pose, toward: F64) {
  for side in [-1.0, 1.0] {
    hip = side * 10.0 * pose.turn.cos()
    foot = hip + side * 14.0 * pose.stride + 12.0 * pose.bend * toward
    line(pen, navy, 17.0, "M {hip} 0 L {mix(hip, foot, 0.6)} 30")
    line(pen, gold, 16.0, "M {mix(hip, foot, 0.7)} 34 L {foot} 46 h {8.0 * side * pose.turn.cos()}")
  }
}

fn draw_body(pen: Pen, pose: Pose) {
  for side in [-1.0, 1.0] {
    reach = side * pose.turn.cos()
    angle = mix(0.35, 2.4, pose.arms)
    (x, y) = (reach * (18.0 + 38.0 * angle.sin()), -42.0 + 38.0 * angle.cos())
    line(pen, cream, 12.0, "M {reach * 17.0} -42 L {x} {y}")
    disc(pen, skin, x, y, 7.5)
  }

  half = 16.0 + 5.0 * pose.turn.cos().abs()
  slab(pen, cream, -half, -52.0, 2.0 * half, 54.0, corner: 11.0)
  for y in [-42.0, -30.0, -18.0] { slab(pen, coral, -half, y, 2.0 * half, 6.0) }
  slab(pen, navy, -half, -7.0, 2.0 * half, 15.0, corner: 4.0)
}

// `turn` is 0 when the face is toward us, and half a circle when it's away.
fn draw_head(pen: Pen, turn: F64, is_gaping: Bool) {
  disc(pen, hair, 0.0, -1.0, head_radius + 1.0)
  if turn.cos() < -0.2 { return }
  x = 11.0 * turn.sin()
  oval(pen, skin, 0.6 * x, 4.0, 13.0 + 6.0 * turn.cos(), 18.0)
  shape(pen, hair, "M -19 -6 Q -12 -24 6 -21 Q 20 -16 20 -5 Q 8 -8 {x} -13 Q -8 -6 -19 -6 Z")
  for side in [-1.0, 1.0] {
    oval(pen, ink, x + side * 7.0 * turn.cos(), 1.0, 2.2, 3.0)
    disc(pen, "rgb(220 80 60 / 0.35)", 0.8 * x + side * 11.0 * turn.cos(), 8.0, 3.6)
  }

  if is_gaping {
    oval(pen, "#7a2a24", x, 13.0, 5.5, 6.5)
  } else {
    line(pen, "#7a2a24", 2.0, "M {x - 5.0} 11 q 5 5 10 0")
  }
}

// The ball stays on top of the head, however far that leans.
fn balance_ball(pen: Pen, pose: Pose, lean: F64, drift: F64) {
  wobble = 2.5 * (drift * 2.1 + 1.0).sin()
  x = head_height * lean.sin() + wobble
  y = -head_height * lean.cos() - head_radius - ball_radius - 95.0 * pose.ball_lift
  draw_ball(pen, x, y, wobble * 0.1 + pose.turn - lean + 2.0 * pose.ball_lift)
}
