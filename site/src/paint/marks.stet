// The plus and minus marks. There's one for each unit of charge.
import browser
import vectors { vec2 }
import ../rules/field
import ../rules/rod { patch_width, radius }
import ../rules/sites { Cloth, patch_count }
import ../rules/stage { Vector }
import ../rules/wording { signed }
import ../rules/world { World }
import ./pen { Pen, chalk, disc, line, tag }

const plus_color = "#e8382c"
pub const minus_color = "#0c62cf"

// The cloths and the ground can gather any amount, so past this only their tags go on counting.
const most_marks = 72

const golden_angle = 2.39996

pub fn draw_on_rod(pen: Pen, world: World) {
  for patch in 0..patch_count {
    draw_patch(pen, world.rod.patch_position(patch), world.ledger.at(:rod(patch)))
  }
}

pub fn draw_on_conductors(pen: Pen, world: World) {
  for place in field.all_places(world.rod, world.frogs) {
    units = world.ledger.at(place.site)
    match place.site {
      :frog(_, _) => draw_cluster(pen, place.position, units, 6.5)
      :foil(_, _) => draw_cluster(pen, place.position + vec2(0.0, 8.0), units, 6.5)
      else => {}
    }
  }
}

// The marks on the cloths and in the pond, which the rod passes in front of.
pub fn draw_behind(pen: Pen, world: World) {
  for cloth in Cloth.all {
    (x, units) = (stage.cloth_x(cloth), world.ledger.at(:cloth(cloth)))
    draw_cluster(pen, vec2(x, (stage.cloth_top + stage.cloth_bottom) / 2.0), units, 6.0)
    if units != 0 {
      tag(pen, chalk, vec2(x, stage.cloth_bottom + 32.0), signed(units))
    }
  }

  grounded = world.ledger.at(:ground)
  for index in 0..min(grounded.abs(), most_marks) {
    at = vec2(1130.0 - F64(index) * 7.4, stage.floor + 28.0 + F64(index % 2) * 14.0)
    draw_mark(pen, at, grounded, 6.0)
  }

  if grounded != 0 { tag(pen, chalk, vec2(1096.0, 662.0), signed(grounded)) }
}

// Packs the marks round a point, as a sunflower packs its seeds.
fn draw_cluster(pen: Pen, center: Vector, units: Int, size: F64) {
  for index in 0..min(units.abs(), most_marks) {
    angle = F64(index) * golden_angle
    distance = size * 1.22 * (F64(index) + 0.4).sqrt()
    draw_mark(pen, center + vec2(angle.cos(), angle.sin()) * distance, units, size)
  }
}

fn draw_patch(pen: Pen, center: Vector, units: Int) {
  count = units.abs()
  if count == 0 { return }
  pen.global_alpha = 0.08 + F64(count) * 0.015
  pen.fill_style = color_of(units)
  pen.fill_rect(
    center.x - patch_width / 2.0 + 1.0,
    center.y - radius,
    patch_width - 2.0,
    2.0 * radius,
  )
  pen.global_alpha = 1

  (columns, size) = if count <= 4 { (min(count, 2), 6.5) } else { (3, 5.0) }
  last = vec2(F64(columns - 1), F64(count.ceil_div(columns) - 1))
  for index in 0..count {
    cell = vec2(F64(index % columns), F64(index / columns))
    draw_mark(pen, center + (cell - last / 2.0) * size * 2.05, units, size)
  }
}

fn color_of(units: Int) -> Str {
  if units > 0 { plus_color } else { minus_color }
}

// One mark, with the sign that `units` has.
fn draw_mark(pen: Pen, center: Vector, units: Int, size: F64) {
  disc(pen, color_of(units), center, size)
  bar = vec2(size * 0.52, 0.0)
  line(pen, "#fff", size * 0.3, [center - bar, center + bar])
  if units > 0 {
    line(pen, "#fff", size * 0.3, [center - bar.perpendicular(), center + bar.perpendicular()])
  }
}
