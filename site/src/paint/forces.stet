// The arrows for the forces on each frog, and for the field.
import vectors { vec2 }
import ../rules/field
import ../rules/stage { Vector }
import ../rules/world { World }
import ./pen { Pen, arrow, ink }

const pull_color = "#ffe14d"
const weight_color = "#ffffff"
const field_spacing = 40

pub fn draw_on_frogs(pen: Pen, world: World) {
  for index, pull in world.pulls() {
    frog = world.frogs[index]
    draw_force(pen, weight_color, frog.center(), vec2(0.0, frog.weight()))
    draw_force(pen, pull_color, frog.center(), pull.total())
  }
}

// Both arrows have one scale, so that they can be compared, until one would be too long to fit.
fn draw_force(pen: Pen, color: Str, from: Vector, force: Vector) {
  length = min(force.length() * 2.2, 150.0)
  if length < 6.0 { return }
  along = force.normalize_or_zero() * length
  arrow(pen, ink, 8.0, from, along)
  arrow(pen, color, 4.5, from, along)
}

// Each small arrow points the way that a positive unit would be pushed there.
pub fn draw_field(pen: Pen, world: World) {
  charged =
    field.all_places(world.rod, world.frogs).filter(place => world.ledger.at(place.site) != 0)
  for x in field_spacing / 2..stage.width.to_int_clamped() by field_spacing {
    for y in field_spacing / 2..stage.floor.to_int_clamped() by field_spacing {
      point = vec2(F64(x), F64(y))
      strength = field.strength_at(point, charged, world.ledger)
      boldness = min(strength.length().log1p() / 5.5, 1.0)
      if boldness < 0.12 { continue }
      along = strength.normalize_or_zero() * (8.0 + boldness * 20.0)
      arrow(pen, "rgb(190 235 255 / {boldness * 0.7})", 1.6, point - along / 2.0, along)
    }
  }
}
