// Everything that moves, painted from back to front over the scenery.
import ../rules/world { World }
import ./pen { Pen }
import ./props

pub fn draw(pen: Pen, world: World) { props.draw_rod(pen, world.rod) }
