// A bark, and the fish that comes with it. Each is drawn by how many seconds ago she barked.
import browser
import math { pi, tau }
import ../layout { Point, mix, rock }
import ../motion { eased }
import ./pen { Pen, cream, gold, ink, line, oval, placed, shape, write }
import ./props { draw_fish }

const bark_seconds = 0.5
const bubble_seconds = 0.9
const flight_seconds = 0.7
const bucket = rock + Point { x: -100.0, y: -30.0 }

// How far her mouth is open, from 0 to 1. It opens at once and closes slowly.
pub fn loudness(age: F64) -> F64 { eased(age / 0.05) * eased(2.0 * (1.0 - age / bark_seconds)) }

pub fn is_fish_flying(age: F64) -> Bool { age < flight_seconds }

pub fn draw_bucket(pen: Pen) {
  placed(pen, bucket.x, bucket.y, () => {
    oval(pen, "#566572", 0.0, 0.0, 17.0, 5.0)
    draw_fish(pen, -5.0, 0.0, 1.3)
    draw_fish(pen, 6.0, 2.0, 1.9)
    shape(pen, "#dfe6ea", "M -17 0 Q 0 9 17 0 L 13 27 Q 0 33 -13 27 Z")
    line(pen, "#9fb0bc", 2.0, "M -15 11 Q 0 19 15 11")
  })
}

pub fn draw_thrown_fish(pen: Pen, mouth: Point, age: F64) {
  if not is_fish_flying(age) { return }
  share = age / flight_seconds
  y = mix(bucket.y, mouth.y, share) - 120.0 * (share * pi).sin()
  draw_fish(pen, mix(bucket.x, mouth.x, share), y, -share * 1.5 * tau)
}

pub fn draw_bubble(pen: Pen, age: F64) {
  if age >= bubble_seconds { return }
  size = (0.5 + 0.5 * eased(age / 0.08)) * eased((bubble_seconds - age) / 0.12)
  corners = List.filled_by(24, corner => {
    (angle, reach) = (F64(corner) * tau / 24.0, if corner % 2 == 0 { 1.0 } else { 0.76 })
    "{88.0 * reach * angle.cos()} {56.0 * reach * angle.sin()}"
  })

  burst = "M {corners.join(" L ")} Z"
  placed(pen, rock.x - 105.0, rock.y - 238.0, turn: -0.14, scale: size, () => {
    line(pen, cream, 9.0, burst)
    shape(pen, gold, burst)
    write(pen, ink, 38, "ARF!", 0.0, 2.0)
  })
}
