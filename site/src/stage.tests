// These read the canvas's own pixels.
import test_tabs { BrowserTab, TestColor, css, wait }
import ./playing { give_up, open_game, play, type_moves }

with test_tabs

// The color at a point in the picture's own units.
fn color(tab: BrowserTab, x: F64, y: F64) -> TestColor {
  box = tab.bounding_box(css("canvas"))
  scale = max(box.width / 960.0, box.height / 560.0)
  tab.color_at(
    css("canvas"),
    box.width / 2.0 + (x - 480.0) * scale,
    box.height - (560.0 - y) * scale,
  )
}

fn is_coral(pixel: TestColor) -> Bool { (pixel.r, pixel.g, pixel.b) == (232, 85, 62) }
fn is_gold(pixel: TestColor) -> Bool { (pixel.r, pixel.g, pixel.b) == (255, 200, 61) }
fn is_navy(pixel: TestColor) -> Bool { (pixel.r, pixel.g, pixel.b) == (39, 73, 109) }
fn is_seal(pixel: TestColor) -> Bool { (pixel.r, pixel.g, pixel.b) == (102, 120, 140) }

// The notch that the flag is at, counting from the bottom.
fn flag_notch(tab: BrowserTab) -> Int? {
  [296.0, 235.0, 175.0, 114.0].find_where(y => is_coral(color(tab, 606.0, y))).map(at => at + 1)
}

test "the canvas shows water in the pool, and a wooden deck around it" {
  tab = open_game()
  wait(1s)
  (water, deck) = (color(tab, 580.0, 435.0), color(tab, 860.0, 530.0))
  expect water.b > water.r + 60 and deck.r > deck.b + 60
}

test "her flag goes up and down with her standard, and only between tries" {
  tab = open_game()
  play(tab, "SLB")
  expect flag_notch(tab) == 1
  play(tab, "T")
  expect flag_notch(tab) == 2
  play(tab, "SLBT")
  expect flag_notch(tab) == 3
  play(tab, "BTBTBT")
  expect flag_notch(tab) == 2
  label = tab.attribute(css("canvas"), "aria-label") else ""
  expect label.ends_with("she wants 2 of 4 moves.")
}

test "the bark's bubble shows for a move that she rewards, and for no other" {
  tab = open_game()
  tab.set_frame_rate(10)
  for (move, is_barked) in [("R", false), ("S", true), ("S", false)] {
    type_moves(tab, move)
    wait(650ms)
    expect is_gold(color(tab, 375.0, 146.0)) == is_barked
    wait(1s)
  }
}

test "steps take the player around the pool, and Ta-da brings them back" {
  tab = open_game()
  play(tab, "RRRRR")
  expect is_navy(color(tab, 670.0, 449.0)) and not is_navy(color(tab, 290.0, 449.0))
  play(tab, "T")
  expect is_navy(color(tab, 290.0, 449.0)) and not is_navy(color(tab, 670.0, 449.0))
}

// A strip of pixels through the number on the flag, while that's at the second notch.
fn flag_number(tab: BrowserTab) -> List<Bool> {
  List.filled_by(16, at => color(tab, 614.0 + 2.0 * F64(at), 240.0).b > 150)
}

test "a reload draws the player and the flag's number as they were" {
  tab = open_game()
  play(tab, "SLTLRRRRRR")
  number = flag_number(tab)
  tab.reload()
  wait(1s)
  expect number.has(true) and flag_number(tab) == number
  expect is_navy(color(tab, 670.0, 449.0))
}

test "in the curtain call, the seal herself takes the trick's left step" {
  tab = open_game()
  give_up(tab)
  tab.set_frame_rate(10)
  wait(2100ms)
  before = color(tab, 400.0, 308.0)
  wait(2200ms)
  after = color(tab, 400.0, 308.0)
  expect not is_seal(before) and is_seal(after)
}
