// The evening light, the spotlight and the confetti of the curtain call.
import browser
import ../layout { Point, height, width }
import ../motion { Motion, eased }
import ./pen { Pen, coral, cream, disc, gold, ink, oval, placed, shape, slab, wash, write }

const dusk_seconds = 1.2
const confetti_seconds = 7.0

pub type Performer = seal | player

pub data Finale {
  began_at: F64,
  is_won: Bool,
  player: Motion,
  seal: Motion = Motion {},
  // Who's in the spotlight, and which of their moves they're at.
  star: Performer? = none,
  position: Int? = none,
  is_flourish: Bool = false,
  caption: Text = "",
}

pub fn draw_dusk(pen: Pen, age: F64) {
  pen.save()
  pen.global_alpha = eased(age / dusk_seconds)
  pen.global_composite_operation = :multiply
  wash(pen, "#4a3f96", "#ff9d8a", 0.0, 168.0)
  wash(pen, "#7a6cb8", "#6d5a9e", 168.0, height)
  pen.global_composite_operation = :screen
  for bulb in 0..24 {
    share = (F64(bulb % 12) + 0.5) / 12.0
    (x, y) = (40.0 * F64(bulb) + 20.0, 6.0 + 168.0 * share * (1.0 - share))
    disc(pen, "rgb(255 200 90 / 0.25)", x, y, 11.0)
    disc(pen, "#ffe9a8", x, y, 4.5)
  }

  pen.restore()
}

pub fn draw_spotlight(pen: Pen, feet: Point, radius: F64) {
  beam = "M {feet.x - 20.0} 0 h 40 L {feet.x + radius} {feet.y} h {-2.0 * radius} Z"
  shape(pen, "rgb(255 240 200 / 0.18)", beam)
  oval(pen, "rgb(255 240 200 / 0.4)", feet.x, feet.y, radius, radius * 0.22)
}

pub fn draw_caption(pen: Pen, finale: Finale) {
  if finale.caption.is_empty() { return }
  across = 48.0 + 15.5 * F64(finale.caption.char_count())
  color = if finale.is_flourish { coral } else { gold }
  slab(pen, color, (width - across) / 2.0, 58.0, across, 48.0, corner: 24.0)
  write(pen, if finale.is_flourish { cream } else { ink }, 25, finale.caption, width / 2.0, 83.0)
}

pub fn draw_confetti(pen: Pen, age: F64) {
  if age > confetti_seconds { return }
  colors = [coral, gold, cream, "#4cc6d6"]
  for piece in 0..90 {
    x = F64(piece * piece * 131 % 960) + 24.0 * (age * 2.0 + F64(piece)).sin()
    y = age * F64(140 + piece * 37 % 90) - F64(20 + piece * 53 % 360)
    placed(pen, x, y, turn: age * 4.0 + F64(piece), () => {
      slab(pen, colors[piece % 4], -6.0, -3.0, 12.0, 6.0)
    })
  }
}
