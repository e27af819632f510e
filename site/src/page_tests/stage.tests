// These read the canvas's own pixels.
import test_tabs { BrowserTab, TestColor, css, wait }
import ../layout { mix }
import ../test_helpers/playing { flag, give_up, open_game, play, type_moves }

with test_tabs

// The colors at these points, which are in the picture's own units.
fn colors(tab: BrowserTab, points: [(F64, F64)]) -> List<TestColor> {
  box = tab.bounding_box(css("canvas"))
  scale = max(box.width / 960.0, box.height / 560.0)
  points.map(((x, y)) => {
    tab.color_at(
      css("canvas"),
      box.width / 2.0 + (x - 480.0) * scale,
      box.height - (560.0 - y) * scale,
    )
  })
}

fn color(tab: BrowserTab, x: F64, y: F64) -> TestColor { colors(tab, [(x, y)])[0] }

fn is_coral(pixel: TestColor) -> Bool { (pixel.r, pixel.g, pixel.b) == (232, 85, 62) }
fn is_gold(pixel: TestColor) -> Bool { (pixel.r, pixel.g, pixel.b) == (255, 200, 61) }
fn is_navy(pixel: TestColor) -> Bool { (pixel.r, pixel.g, pixel.b) == (39, 73, 109) }
fn is_seal(pixel: TestColor) -> Bool { (pixel.r, pixel.g, pixel.b) == (102, 120, 140) }

// The notch that the flag is at, counting from the bottom.
fn flag_notch(tab: BrowserTab) -> Int? {
  [296.0, 235.0, 175.0, 114.0].find_where(y => is_coral(color(tab, 606.0, y))).map(at => at + 1)
}

test "the canvas shows water in the pool, and a wooden deck around it" {
  tab = open_game()
  wait(1s)
  (water, deck) = (color(tab, 580.0, 435.0), color(tab, 860.0, 530.0))
  expect water.b > water.r + 60 and deck.r > deck.b + 60
}

test "her flag goes up and down with her standard, and only between tries" {
  tab = open_game()
  play(tab, "SLB")
  expect flag_notch(tab) == 1
  play(tab, "T")
  expect flag_notch(tab) == 2
  play(tab, "SLBT")
  expect flag_notch(tab) == 3
  play(tab, "BTBTBT")
  expect flag_notch(tab) == 2
  expect flag(tab) == "2 of 4"
}

test "her flag slides down when she's asked, and doesn't jump when she's asked again at once" {
  tab = open_game()
  play(tab, "SLBTSLBT")
  tab.set_frame_rate(20)
  type_moves(tab, "EE")
  wait(100ms)
  expect flag_notch(tab) == 3
  wait(300ms)
  expect flag_notch(tab) == 2
  wait(1s)
  expect flag_notch(tab) == 1
}

test "the bark's bubble shows for a move that she rewards, and for no other" {
  tab = open_game()
  tab.set_frame_rate(10)
  for (move, is_barked) in [("R", false), ("S", true), ("S", false)] {
    type_moves(tab, move)
    wait(650ms)
    expect is_gold(color(tab, 375.0, 146.0)) == is_barked
    wait(1s)
  }
}

test "steps take the player around the pool, and Ta-da brings them back" {
  tab = open_game()
  play(tab, "RRRRR")
  expect is_navy(color(tab, 670.0, 449.0)) and not is_navy(color(tab, 290.0, 449.0))
  play(tab, "T")
  expect is_navy(color(tab, 290.0, 449.0)) and not is_navy(color(tab, 670.0, 449.0))
}

// A strip of pixels through the number on the flag, while that's at the second notch.
fn flag_number(tab: BrowserTab) -> List<Bool> {
  List.filled_by(16, at => color(tab, 614.0 + 2.0 * F64(at), 240.0).b > 150)
}

test "a reload draws the player and the flag's number as they were" {
  tab = open_game()
  play(tab, "SLTLRRRRRR")
  number = flag_number(tab)
  tab.reload()
  wait(1s)
  expect number.has(true) and flag_number(tab) == number
  expect is_navy(color(tab, 670.0, 449.0))
}

test "in the curtain call, the seal herself takes the trick's left step" {
  tab = open_game()
  give_up(tab)
  tab.set_frame_rate(10)
  wait(2100ms)
  before = color(tab, 400.0, 308.0)
  wait(2200ms)
  after = color(tab, 400.0, 308.0)
  expect not is_seal(before) and is_seal(after)
}

// Each thing that moves only for decoration, with the ends of a line that crosses it and no other.
table Ornament | x1: F64 | y1: F64 | x2: F64 | y2: F64 {
  clouds       | 330.0   | 122.0   | 570.0   | 122.0
  waves        | 150.0   | 182.0   | 210.0   | 182.0
  ripples      | 480.0   | 416.0   | 480.0   | 456.0
  bunting      | 226.0   | 58.0    | 254.0   | 58.0
  flag         | 700.0   | 262.0   | 700.0   | 282.0
  seal         | 452.0   | 164.0   | 452.0   | 184.0
  tail         | 550.0   | 316.0   | 586.0   | 316.0
  player       | 268.0   | 420.0   | 314.0   | 420.0
  ball         | 278.0   | 328.0   | 304.0   | 328.0
}

fn Ornament.points(self) -> List<(F64, F64)> {
  List.filled_by(20, step => (mix(@x1, @x2, F64(step) / 20.0), mix(@y1, @y2, F64(step) / 20.0)))
}

// The ornaments that change in the next three seconds.
fn moving(tab: BrowserTab) -> List<Ornament> {
  first = Ornament.all.map(it => colors(tab, it.points()))
  later = List.filled_by(3, _ => {
    wait(1s)
    Ornament.all.map(it => colors(tab, it.points()))
  })

  Ornament.all.filter(it => later.any(seen => seen[Int(it)] != first[Int(it)]))
}

test "the scenery moves until less motion is asked for, and then holds still" {
  set_time_limit(120s)
  tab = open_game()
  wait(1s)
  expect moving(tab) == Ornament.all
  tab.set_reduced_motion(true)
  wait(1s)
  expect moving(tab) == []
}

test "it holds still after the curtain call too" {
  set_time_limit(120s)
  tab = open_game()
  give_up(tab)
  wait(12s)
  expect moving(tab) == Ornament.all.filter(it => it != :flag)
  tab.set_reduced_motion(true)
  wait(1s)
  expect moving(tab) == []
}

test "a win throws confetti, unless less motion is asked for" {
  is_calm = each(false, true)
  tab = open_game()
  tab.set_reduced_motion(is_calm)
  play(tab, "SLBHTSLBH")
  wait(2s)
  empty_deck = List.filled_by(200, at => (800.0 + 7.0 * F64(at % 20), 290.0 + 7.0 * F64(at / 20)))
  before = colors(tab, empty_deck)
  wait(1s)
  expect tab.is_visible("Trained in 2 tries!")
  expect (colors(tab, empty_deck) == before) == is_calm
}

test "with less motion, the moves, the barks and her standard can still be seen" {
  tab = open_game()
  tab.set_reduced_motion(true)
  tab.set_frame_rate(10)
  type_moves(tab, "S")
  wait(650ms)
  expect is_gold(color(tab, 375.0, 146.0))
  play(tab, "LTRRRRR")
  expect flag_notch(tab) == 2 and is_navy(color(tab, 670.0, 449.0))
}
