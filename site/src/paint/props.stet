// The cloths, the foil pads and the rod.
import browser
import vectors { vec2 }
import ../rules/rod { Rod, half_length, patch_width, radius }
import ../rules/sites { Cloth, Pad, patch_count }
import ../rules/stage { cloth_bottom, cloth_top, cloth_width, pad_width }
import ./pen { Pen, blend, chalk, fill_shape, line, oval, scatter, stroke_shape, write }

const cloth_height = cloth_bottom - cloth_top
pub const handle_length = 64.0

pub fn draw_cloths(pen: Pen) {
  stroke_shape(
    pen,
    "#a99c86",
    2.0,
    "M0 20 Q120 46 232 46 H368 Q600 72 832 46 H968 Q1080 46 1200 20",
  )
  for cloth in Cloth.all {
    pen.save()
    pen.translate(stage.cloth_x(cloth) - cloth_width / 2.0, cloth_top)
    if cloth == :wool { draw_wool(pen) } else { draw_silk(pen) }
    for x in [14.0, cloth_width - 14.0] {
      line(pen, "#d9b27c", 7.0, [vec2(x, -12.0), vec2(x, 10.0)])
    }

    write(pen, chalk, 20, vec2(cloth_width / 2.0, -20.0), cloth.name)
    pen.restore()
  }
}

fn draw_wool(pen: Pen) {
  fill_shape(pen, "#8f6a30", "M0 0 h{cloth_width} v{cloth_height} H0 Z")
  for column in 0..11 {
    x = 2.0 + F64(column) * 12.2
    stroke_shape(
      pen,
      "#d8ac58",
      4.0,
      "M{x + 5.0} {cloth_height} q3 6 {scatter(column) * 6.0 - 3.0} 13",
    )
    for row in 0..18 {
      yarn = if row is 2 | 3 | 14 | 15 { "#f4e7c6" } else { "#d8ac58" }
      stroke_shape(pen, yarn, 4.4, "M{x} {1.0 + F64(row) * 8.9} l5 7 l5 -7")
    }
  }
}

fn draw_silk(pen: Pen) {
  folds = ["#7b47a8", "#b98ae0", "#8650b5", "#e0c2f7", "#9560c4", "#7040a0", "#b283da"]
  pen.fill_style = blend(pen, vec2(0.0, 0.0), vec2(cloth_width + 20.0, 24.0), folds)
  pen.fill(
    Path2D(
      "M0 0 h{cloth_width} q-6 80 4 {cloth_height} q-18 14 -36 3 t-36 2 t-36 0 t-36 -3 Q6 80 0 0 Z"
    )
  )
  stroke_shape(pen, "rgb(255 255 255 / 0.3)", 1.5, "M14 8 Q68 50 122 8 M14 8 Q66 90 122 8")
}

pub fn draw_pads(pen: Pen) {
  for pad in Pad.all {
    top = stage.pad_center(pad)
    draw_straw(pen, top)
    pen.save()
    pen.translate(top.x, top.y + 4.0)
    draw_foil(pen)
    pen.restore()
  }
}

fn draw_straw(pen: Pen, top: stage.Vector) {
  foot = vec2(top.x, stage.floor + 4.0)
  oval(pen, "rgb(200 250 245 / 0.3)", foot + vec2(0.0, 3.0), 18.0, 4.0)
  line(pen, "#e8efe2", 9.0, [top, foot])
  pen.save()
  pen.line_cap = :butt
  pen.set_line_dash([9.0, 9.0])
  line(pen, "#56a878", 9.0, [top, foot])
  pen.restore()
}

// A leaf with a notch in its near edge, and creases for veins.
fn draw_foil(pen: Pen) {
  half = pad_width / 2.0 + 2.0
  oval(pen, "#59657c", vec2(0.0, 3.0), half, 15.0)
  pen.fill_style = blend(pen, vec2(-half, -20.0), vec2(half, 20.0), [
    "#9ba9bd", "#f4f8ff", "#aebbcf", "#e9effa", "#8e9cb3",
  ])
  pen.fill(Path2D("M8 2 L22 14.4 A{half} 15 0 1 1 44 12.6 Z"))
  for vein in 0..14 {
    angle = F64(vein) * 0.45 + scatter(vein) * 0.2
    line(pen, "rgb(70 84 110 / 0.3)", 1.0, [
      vec2(0.0, 0.0),
      vec2(angle.cos() * half, angle.sin() * 14.0),
    ])
  }
}

pub fn draw_rod(pen: Pen, rod: Rod) {
  pen.save()
  pen.translate(rod.center.x, rod.center.y)
  draw_cylinder(pen, -half_length - handle_length, handle_length + 8.0, radius - 4.0, [
    "#c58a55", "#8a5530", "#57331e",
  ])
  draw_cylinder(pen, -half_length, 2.0 * half_length, radius, [
    "#d9d6cc", "#fffdf6", "#dcd8cd", "#9a978f",
  ])
  for patch in 1..patch_count {
    x = F64(patch) * patch_width - half_length
    line(pen, "rgb(40 40 60 / 0.3)", 1.0, [vec2(x, -radius), vec2(x, radius)])
  }

  pen.restore()
}

fn draw_cylinder(pen: Pen, left: F64, length: F64, half_height: F64, shades: [Str]) {
  pen.fill_style = blend(pen, vec2(0.0, -half_height), vec2(0.0, half_height), shades)
  pen.begin_path()
  pen.round_rect(left, -half_height, length, 2.0 * half_height, 7.0)
  pen.fill()
}
