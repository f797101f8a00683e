// Everything that moves, painted from back to front over the scenery.
import ../rules/world { World }
import ./frogs
import ./pen { Pen }
import ./props

pub fn draw(pen: Pen, world: World) {
  for frog in world.frogs { frogs.draw_shadow(pen, frog) }
  props.draw_rod(pen, world.rod)
  for frog in world.frogs { frogs.draw(pen, frog, world.rod.nearest_to(frog.center())) }
}
