// The frogs' names, and where each one goes.
import vectors { vec2 }
import ../rules/stage { Vector }
import ../rules/world { World }
import ./frogs { tissue }
import ./pen { Pen, tag }

// A frog's name stays down by its shadow, where it can't hide a leap, and makes way for its arrow.
fn places(world: World, shows_forces: Bool) -> List<Vector> {
  world.frogs.map(frog => {
    aside = if shows_forces { 52.0.copysign(stage.width / 2.0 - frog.feet.x) } else { 0.0 }
    perch = stage.perch_under(frog.feet)
    vec2(frog.feet.x + aside, perch.top() + if perch is :pad(_) { 44.0 } else { 30.0 })
  })
}

pub fn draw(pen: Pen, world: World, shows_forces: Bool) {
  for index, place in places(world, shows_forces) {
    name = world.frogs[index].name
    tag(pen, tissue(name).light, place, name.label)
  }
}
