// Everything that moves, painted from back to front over the scenery.
import ../rules/world { World }
import ./forces
import ./frogs
import ./marks
import ./names
import ./pen { Pen }
import ./props
import ./traces { Traces }

// The teaching aids that are switched on.
pub data Aids { marks: Bool = true, forces: Bool = false, field: Bool = false }

pub fn draw(pen: Pen, world: World, lingering: Traces, aids: Aids) {
  if aids.field { forces.draw_field(pen, world) }
  if aids.marks { marks.draw_behind(pen, world) }
  for frog in world.frogs { frogs.draw_shadow(pen, frog) }
  traces.draw_paths(pen, lingering)
  props.draw_rod(pen, world.rod)
  if aids.marks { marks.draw_on_rod(pen, world) }
  for frog in world.frogs { frogs.draw(pen, frog, world.rod.nearest_to(frog.center())) }
  if aids.forces { forces.draw_on_frogs(pen, world) }
  names.draw(pen, world, aids.forces)
  if aids.marks { marks.draw_on_conductors(pen, world) }
  traces.draw_in_front(pen, lingering, aids.marks)
}
