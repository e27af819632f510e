// Where things stand in the picture. It has units of its own, whatever the size of the canvas.
import math { tau }

pub const width = 960.0
pub const height = 560.0

pub data Point { x: F64 = 0.0, y: F64 = 0.0 }
pub Point is vector

pub const pool = Point { x: 480.0, y: 376.0 }
pub const rock = Point { x: 480.0, y: 356.0 }

const steps_in_a_lap = 26.0

// The player's mark is this many steps to the left of the front, where they don't hide the seal.
const mark = 2.5

// The place on the deck that's this many steps to the right of the player's mark.
pub fn on_deck(steps: F64) -> Point {
  angle = (steps - mark) * tau / steps_in_a_lap
  pool + Point { x: 335.0 * angle.sin(), y: 22.0 + 132.0 * angle.cos() }
}

// Whoever is further back is drawn smaller.
pub fn scale_at(place: Point) -> F64 { 0.35 + place.y / 700.0 }

pub fn mix(from: F64, to: F64, share: F64) -> F64 { from + (to - from) * share }
