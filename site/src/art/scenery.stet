// The seaside pool, and everything else that takes no part in the lesson.
import browser
import ../layout { on_deck, pool, rock, width }
import ./pen { Pen, coral, cream, disc, gold, ink, line, oval, placed, shape, slab, wash }

const horizon = 168.0
pub const wall_top = 216.0
const deck_top = 256.0

// `drift` is in seconds, and moves the clouds, the flags and the water.
pub fn draw(pen: Pen, drift: F64) {
  draw_sky(pen, drift)
  draw_sea(pen, drift)
  draw_lighthouse(pen)
  draw_deck(pen)
  draw_wall(pen)
  draw_pool(pen, drift)
  draw_rock(pen)
  draw_bunting(pen, drift)
}

fn draw_sky(pen: Pen, drift: F64) {
  wash(pen, "#8fd3e8", "#ffedcf", 0.0, horizon + 1.0)
  disc(pen, "rgb(255 250 225 / 0.5)", 205.0, 128.0, 56.0)
  disc(pen, "#fff7d6", 205.0, 128.0, 36.0)
  for (start, y, size) in [(140.0, 96.0, 0.8), (480.0, 118.0, 0.55), (820.0, 88.0, 1.0)] {
    x = (start + drift * 5.0 * size).floor_mod(width + 200.0) - 100.0
    placed(pen, x, y, scale: size, () => {
      slab(pen, "#fffdf8", -62.0, -8.0, 124.0, 24.0, corner: 12.0)
      disc(pen, "#fffdf8", -18.0, -10.0, 22.0)
      disc(pen, "#fffdf8", 16.0, -4.0, 18.0)
    })
  }
}

fn draw_sea(pen: Pen, drift: F64) {
  wash(pen, "#63bccb", "#2f94b3", horizon, deck_top)
  for wave in 0..22 {
    x = (F64(wave) * 167.0).floor_mod(width) + 7.0 * (drift * 0.6 + F64(wave)).sin()
    y = horizon + 7.0 + F64(wave * wave * 7 % 37)
    line(pen, "rgb(255 255 255 / 0.4)", 2.0, "M {x} {y} h {12 + wave % 3 * 8}")
  }
}

fn draw_lighthouse(pen: Pen) {
  shape(pen, "#6da58f", "M 722 172 Q 770 140 826 144 T 960 128 V 176 Z")
  placed(pen, 810.0, 148.0, () => {
    shape(pen, cream, "M -11 0 L -7 -52 H 7 L 11 0 Z")
    shape(
      pen,
      coral,
      "M -10 -12 L -9.2 -23 H 9.2 L 10 -12 Z M -8.4 -34 L -7.6 -44 H 7.6 L 8.4 -34 Z",
    )
    slab(pen, gold, -5.0, -62.0, 10.0, 10.0)
    shape(pen, ink, "M -9 -61 L 0 -70 L 9 -61 Z M -10 -54 H 10 V -51 H -10 Z")
  })
}

fn draw_wall(pen: Pen) {
  slab(pen, "#fdf3e1", 0.0, wall_top, width, deck_top - wall_top)
  for tile in 0..32 {
    shape(pen, "#8ccbd0", "M {tile * 30 + 15} {wall_top + 14.0} l 9 9 l -9 9 l -9 -9 Z")
  }

  slab(pen, "#dd8f6b", 0.0, wall_top, width, 7.0)
  slab(pen, "rgb(120 70 30 / 0.14)", 0.0, deck_top, width, 7.0)
}

fn draw_deck(pen: Pen) {
  wash(pen, "#f3d7a9", "#eabb85", deck_top, layout.height)
  for plank in -13..=13 {
    path = "M {480 + plank * 38} {deck_top} L {480 + plank * 84} {layout.height}"
    line(pen, "rgb(150 95 45 / 0.13)", 2.0, path)
  }

  mark = on_deck(0.0)
  oval(pen, cream, mark.x, mark.y, 50.0, 17.0)
  oval(pen, "#ee8a6c", mark.x, mark.y, 42.0, 13.0)
}

fn draw_pool(pen: Pen, drift: F64) {
  oval(pen, "rgb(120 70 30 / 0.18)", pool.x, pool.y + 14.0, 290.0, 102.0)
  oval(pen, "#e3d5bd", pool.x, pool.y + 8.0, 284.0, 100.0)
  oval(pen, cream, pool.x, pool.y, 284.0, 98.0)
  oval(pen, "#1a87a6", pool.x, pool.y, 264.0, 85.0)
  oval(pen, "#35b6cc", pool.x, pool.y + 6.0, 259.0, 79.0)
  oval(pen, "#4cc6d6", pool.x, pool.y + 12.0, 214.0, 60.0)
  for ring in 0..3 {
    age = (drift / 7.0 + F64(ring) / 3.0).floor_mod(1.0)
    (across, down) = (140.0 + 105.0 * age, 32.0 + 40.0 * age)
    arcs = "a {across} {down} 0 0 0 {2.0 * across} 0 a {across} {down} 0 0 0 {-2.0 * across} 0"
    path = "M {pool.x - across} {pool.y + 6.0} {arcs}"
    line(pen, "rgb(255 255 255 / {1.6 * age * (1.0 - age)})", 2.0, path)
  }
}

fn draw_rock(pen: Pen) {
  placed(pen, rock.x, rock.y, () => {
    oval(pen, "#2499b5", 0.0, 30.0, 146.0, 25.0)
    shape(pen, "#9a8b80", "M -138 24 Q -136 -6 -112 -8 H 116 Q 138 -4 140 24 Q 0 58 -138 24 Z")
    line(pen, "#84766d", 3.0, "M -84 16 l -5 14 M -20 22 l 3 14 M 66 18 l 6 13")
    oval(pen, "#cbbdae", 0.0, -4.0, 128.0, 21.0)
  })
}

fn draw_bunting(pen: Pen, drift: F64) {
  colors = [coral, gold, cream, "#2f94b3"]
  for swag in 0..2 {
    left = F64(swag) * 480.0
    line(pen, ink, 1.5, "M {left} 2 q 240 84 480 0")
    for flag in 1..12 {
      share = F64(flag) / 12.0
      sway = 0.35 * (1.0 - 2.0 * share) + 0.1 * (drift * 1.7 + F64(flag)).sin()
      placed(pen, left + 480.0 * share, 2.0 + 168.0 * share * (1.0 - share), turn: sway, () => {
        shape(pen, colors[flag % 4], "M -12 0 H 12 L 0 27 Z")
      })
    }
  }
}
