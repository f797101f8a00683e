// Everything that moves, painted from back to front over the scenery.
import vectors { vec2 }
import ../rules/frog { Frog }
import ../rules/stage
import ../rules/world { World }
import ./forces
import ./frogs
import ./marks
import ./pen { Pen, tag }
import ./props
import ./traces { Traces }

// The teaching aids that are switched on.
pub data Aids { marks: Bool = true, forces: Bool = false, field: Bool = false }

pub fn draw(pen: Pen, world: World, lingering: Traces, aids: Aids) {
  if aids.field { forces.draw_field(pen, world) }
  if aids.marks { marks.draw_behind(pen, world) }
  for frog in world.frogs {
    frogs.draw_shadow(pen, frog)
    draw_name(pen, frog, aids)
  }

  traces.draw_paths(pen, lingering)
  props.draw_rod(pen, world.rod)
  if aids.marks { marks.draw_on_rod(pen, world) }
  for frog in world.frogs { frogs.draw(pen, frog, world.rod.nearest_to(frog.center())) }
  if aids.forces { forces.draw_on_frogs(pen, world) }
  if aids.marks { marks.draw_on_conductors(pen, world) }
  traces.draw_in_front(pen, lingering, aids.marks)
}

// A frog's name stays down by its shadow, where it can't hide a leap, and makes way for its arrow.
fn draw_name(pen: Pen, frog: Frog, aids: Aids) {
  x = if aids.forces {
    frog.feet.x + 52.0.copysign(stage.width / 2.0 - frog.feet.x)
  } else {
    frog.feet.x
  }

  perch = stage.perch_under(frog.feet)
  drop = if perch is :pad(_) { 44.0 } else { 30.0 }
  tag(pen, frogs.tissue(frog.name).light, vec2(x, perch.top() + drop), frog.name.label)
}
