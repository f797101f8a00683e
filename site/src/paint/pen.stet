// Small shapes that the rest of the painting is made of. All sizes are in the stage's units.
import browser
import math { tau }
import vectors { vec2 }
import ../rules/stage { Vector }

pub type Pen = CanvasRenderingContext2D

pub const ink = "#10172e"
pub const chalk = "#fff8e8"

pub fn fill_shape(pen: Pen, color: Str, outline: Str) {
  pen.fill_style = color
  pen.fill(Path2D(outline))
}

pub fn stroke_shape(pen: Pen, color: Str, width: F64, outline: Str) {
  pen.stroke_style = color
  pen.line_width = width
  pen.stroke(Path2D(outline))
}

pub fn line(pen: Pen, color: Str, width: F64, points: [Vector]) {
  pen.stroke_style = color
  pen.line_width = width
  pen.begin_path()
  for point in points { pen.line_to(point.x, point.y) }
  pen.stroke()
}

pub fn disc(pen: Pen, color: Str, center: Vector, radius: F64) {
  oval(pen, color, center, radius, radius)
}

pub fn oval(pen: Pen, color: Str, center: Vector, across: F64, down: F64) {
  pen.fill_style = color
  pen.begin_path()
  pen.ellipse(center.x, center.y, across, down, 0, 0, tau)
  pen.fill()
}

// A gradient that passes through the colors at even steps.
pub fn blend(pen: Pen, from: Vector, to: Vector, colors: [Str]) -> CanvasGradient {
  gradient = pen.create_linear_gradient(from.x, from.y, to.x, to.y)
  for index, color in colors {
    gradient.add_color_stop(F64(index) / F64(colors.size - 1), color)
  }

  gradient
}

pub fn write(pen: Pen, color: Str, size: Int, center: Vector, text: Str) {
  pen.font = "600 {size}px ui-rounded, system-ui, sans-serif"
  pen.fill_style = color
  pen.fill_text(text, center.x, center.y)
}

// How far a tag goes to each side of its center, and above and below.
pub fn tag_reach(text: Str) -> Vector { vec2(F64(text.char_count()) * 5.4 + 12.0, 12.0) }

// A few words on a dark label, which can be read over anything.
pub fn tag(pen: Pen, color: Str, center: Vector, text: Str) {
  reach = tag_reach(text)
  half = vec2(reach.x - reach.y, 0.0)
  line(pen, "rgb(12 18 38 / 0.72)", 2.0 * reach.y, [center - half, center + half])
  write(pen, color, 17, center + vec2(0.0, 1.0), text)
}

pub fn arrow(pen: Pen, color: Str, width: F64, from: Vector, along: Vector) {
  tip = from + along
  back = along.normalize_or_zero() * -min(along.length() * 0.3, 11.0)
  aside = back.perpendicular() * 0.7
  line(pen, color, width, [from, tip, tip + back + aside, tip, tip + back - aside])
}

// A number from 0 to 1 that looks random, but is the same for an index in every frame.
pub fn scatter(index: Int) -> F64 { ((F64(index) * 12.9898).sin() * 43758.5453).floor_mod(1.0) }

// Wipes a canvas, and returns a pen that draws on it in the stage's units.
pub fn start(canvas: HTMLCanvasElement) -> Pen? {
  pen = try canvas.get_context("2d")
  pen.reset_transform()
  pen.scale(F64(canvas.width) / stage.width, F64(canvas.height) / stage.height)
  pen.clear_rect(0, 0, stage.width, stage.height)
  pen.line_cap = :round
  pen.line_join = :round
  pen.text_align = :center
  pen.text_baseline = :middle
  pen
}
