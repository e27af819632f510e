// The pigeons on the wall copy whatever the player does. They're B. F. Skinner's, and will believe
// anything.
import browser
import ../motion { Motion }
import ./pen { Pen, cream, disc, ink, line, oval, placed, shape }
import ./scenery { wall_top }

const perches = [150.0, 196.0, 250.0, 778.0, 824.0]

pub fn draw(pen: Pen, player: Motion, now: F64) {
  for index, perch in perches {
    pose = player.pose(now - 0.03 * F64(index))
    across = (if index < 3 { 1.0 } else { -1.0 }) * pose.turn.cos()
    placed(pen, perch + 5.0 * pose.place, wall_top - 14.0 * pose.jump, () => {
      pen.scale(max(across.abs(), 0.3).copysign(across), 1)
      line(pen, "#d9705f", 2.0, "M -2 -8 V 0 M 3 -8 V 0")
      placed(pen, 0.0, -14.0, turn: 1.1 * pose.bend, () => draw_pigeon(pen, pose.arms))
    })
  }
}

fn draw_pigeon(pen: Pen, flap: F64) {
  shape(pen, "#6f7891", "M -6 -4 L -23 0 L -21 5 L -4 6 Z")
  oval(pen, "#d5d9e6", 0.0, 0.0, 13.0, 9.0)
  line(pen, "#7d9a9e", 10.0, "M 7 -4 L 9 -11")
  disc(pen, "#8a93ad", 9.5, -14.0, 6.0)
  shape(pen, "#f0b04f", "M 14 -16 L 20 -13 L 14 -12 Z")
  disc(pen, cream, 11.0, -15.0, 2.3)
  disc(pen, ink, 11.4, -15.0, 1.2)
  placed(pen, 4.0, -3.0, turn: 1.2 * flap, () => oval(pen, "#8a93ad", -8.0, 2.0, 10.0, 5.0))
}
