// The seal's standard is a real one, which she hoists up a pole with a notch for each move.
import browser
import ../layout { Point, mix, rock }
import ../motion { eased }
import ./pen { Pen, coral, cream, disc, gold, ink, line, oval, placed, shape, write }

const foot = rock + Point { x: 112.0, y: -4.0 }
const pole_height = 272.0
const hoist_seconds = 0.8

// It's on its way to `standard` from `previous`, which may be between two notches.
pub data Flag { notches: Int, standard: Int = 1, previous: F64 = 1.0, moved_at: F64 = 0.0 }

pub fn Flag.hoist(edit self, standard: Int, now: F64) {
  self = Flag { ..self, standard, previous: @notch_at(now), moved_at: now }
}

fn Flag.notch_at(self, now: F64) -> F64 {
  mix(@previous, F64(@standard), eased((now - @moved_at) / hoist_seconds))
}

fn Flag.notch_y(self, notch: F64) -> F64 {
  -mix(56.0, pole_height - 34.0, (notch - 1.0) / F64(@notches - 1))
}

pub fn draw(pen: Pen, flag: Flag, now: F64, drift: F64) {
  y = flag.notch_y(flag.notch_at(now))
  wave = 4.0 * (drift * 3.0).sin()
  placed(pen, foot.x, foot.y, () => {
    oval(pen, "#84766d", 0.0, 0.0, 11.0, 4.0)
    line(pen, ink, 5.0, "M 0 0 V {-pole_height}")
    disc(pen, gold, 0.0, -pole_height - 4.0, 7.0)
    placed(pen, 0.0, y, () => {
      top = "M 2 -25 Q 60 {-25.0 + wave} 134 {-25.0 - wave}"
      shape(pen, coral, "{top} l -17 25 l 17 25 Q 60 {25.0 + wave} 2 25 Z")
      write(pen, cream, 12, "SHE WANTS", 63.0, -12.0)
      write(pen, cream, 23, "{flag.standard} of {flag.notches}", 63.0, 9.0)
    })

    for notch in 1..=flag.notches {
      notch_y = flag.notch_y(F64(notch))
      disc(pen, ink, 0.0, notch_y, 8.0)
      disc(pen, if notch <= flag.standard { gold } else { cream }, 0.0, notch_y, 5.5)
    }
  })
}
