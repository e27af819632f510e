// Short ways to draw the shapes that the picture is made of.
import browser
import math { tau }
import ../layout

pub type Pen = CanvasRenderingContext2D

pub const ink = "#1d3345"
pub const cream = "#fffaf0"
pub const coral = "#e8553e"
pub const gold = "#ffc83d"

pub fn oval(pen: Pen, color: Str, x: F64, y: F64, across: F64, down: F64) {
  pen.fill_style = color
  pen.begin_path()
  pen.ellipse(x, y, across.abs(), down.abs(), 0, 0, tau)
  pen.fill()
}

pub fn disc(pen: Pen, color: Str, x: F64, y: F64, radius: F64) {
  oval(pen, color, x, y, radius, radius)
}

pub fn slab(pen: Pen, color: Str, x: F64, y: F64, across: F64, down: F64, corner: F64 = 0.0) {
  pen.fill_style = color
  pen.begin_path()
  pen.round_rect(x, y, across, down, corner)
  pen.fill()
}

// `path` is written as it would be in SVG.
pub fn shape(pen: Pen, color: Str, path: Str) {
  pen.fill_style = color
  pen.fill(Path2D(path))
}

pub fn line(pen: Pen, color: Str, thickness: F64, path: Str) {
  pen.stroke_style = color
  pen.line_width = thickness
  pen.line_cap = :round
  pen.line_join = :round
  pen.stroke(Path2D(path))
}

pub fn write(pen: Pen, color: Str, size: Int, text: Str, x: F64, y: F64) {
  pen.fill_style = color
  pen.font = "800 {size}px ui-rounded, 'Trebuchet MS', system-ui, sans-serif"
  pen.text_align = :center
  pen.text_baseline = :middle
  pen.fill_text(text, x, y)
}

// Fills the picture's whole width with a color that fades from `top` down to `bottom`.
pub fn wash(pen: Pen, from: Str, to: Str, top: F64, bottom: F64) {
  fade = pen.create_linear_gradient(0, top, 0, bottom)
  fade.add_color_stop(0, from)
  fade.add_color_stop(1, to)
  pen.fill_style = fade
  pen.fill_rect(0, top, layout.width, bottom - top)
}

// Draws with the origin moved to x and y, and then puts the pen back as it was.
pub fn placed(pen: Pen, x: F64, y: F64, turn: F64 = 0.0, scale: F64 = 1.0, draw: fn()) {
  pen.save()
  pen.translate(x, y)
  pen.rotate(turn)
  pen.scale(scale, scale)
  draw()
  pen.restore()
}
