// Everything that moves, painted from back to front over the scenery.
import vectors { vec2 }
import ../rules/frog { Frog }
import ../rules/stage
import ../rules/world { World }
import ./forces
import ./frogs
import ./marks
import ./pen { Pen, tag }
import ./props

// The teaching aids that are switched on.
pub data Aids { marks: Bool = true, forces: Bool = false, field: Bool = false }

pub fn draw(pen: Pen, world: World, aids: Aids) {
  if aids.field { forces.draw_field(pen, world) }
  if aids.marks { marks.draw_behind(pen, world) }
  for frog in world.frogs {
    frogs.draw_shadow(pen, frog)
    draw_name(pen, frog)
  }

  props.draw_rod(pen, world.rod)
  if aids.marks { marks.draw_on_rod(pen, world) }
  for frog in world.frogs { frogs.draw(pen, frog, world.rod.nearest_to(frog.center())) }
  if aids.marks { marks.draw_on_conductors(pen, world) }
  if aids.forces { forces.draw_on_frogs(pen, world) }
}

// A frog's name stays down by its shadow, where it can't hide a leap.
fn draw_name(pen: Pen, frog: Frog) {
  perch = stage.perch_under(frog.feet)
  drop = if perch is :pad(_) { 44.0 } else { 30.0 }
  tag(pen, frogs.tissue(frog.name).light, vec2(frog.feet.x, perch.top() + drop), frog.name.label)
}
