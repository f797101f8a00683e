// The frogs' names, and where each one goes.
import vectors { vec2 }
import ../rules/frog { Frog }
import ../rules/rod { half_length, radius }
import ../rules/sites { Pad }
import ../rules/stage { Vector }
import ../rules/world { World }
import ./frogs { tissue }
import ./pen { Pen, line, tag, tag_reach }

// A name that can't have its usual place takes one on a grid round its frog. Each other name covers
// two rows at most, and at least seven are on the stage, so there's always one left.
const grid_step = vec2(52.0, 26.0)
const columns = [0.0, -1.0, 1.0, -2.0, 2.0, -3.0, 3.0, -4.0, 4.0]
const farthest_row = 7

// What a fault of a place counts for, in units of distance from the frog.
const on_a_frog = 1000.0
const nearer_another_frog = 150.0
const on_a_prop = 100.0

// A name that's further than this from its frog is tied to it.
const longest_gap = 110.0

// An upright rectangle, which goes `reach` to each side of its center, and above and below.
data Area { center: Vector, reach: Vector }

fn Area.overlaps(self, other: Area) -> Bool {
  apart = @center - other.center
  apart.x.abs() < @reach.x + other.reach.x and apart.y.abs() < @reach.y + other.reach.y
}

fn area_of(frog: Frog) -> Area {
  var least = frog.center(), most = frog.center()
  for point in frogs.silhouette(frog) {
    least = vec2(min(least.x, point.x), min(least.y, point.y))
    most = vec2(max(most.x, point.x), max(most.y, point.y))
  }

  Area { center: least.mix(most, 0.5), reach: (most - least) / 2.0 }
}

// The rod and the pads, whose marks a name shouldn't hide.
fn props_of(world: World) -> List<Area> {
  pads = Pad.all.map(pad => Area {
    center: stage.pad_center(pad) + vec2(0.0, 8.0),
    reach: vec2(stage.pad_width / 2.0, 20.0),
  })

  pads + [Area { center: world.rod.center, reach: vec2(half_length, radius) }]
}

fn tag_near(frog: Frog, point: Vector) -> Area {
  reach = tag_reach(frog.name.label)
  x = point.x.clamp(reach.x, stage.width - reach.x)
  Area { center: vec2(x, point.y.clamp(reach.y, stage.height - reach.y)), reach }
}

// A name goes under its frog, or under a pad that's too close for that, and beside any arrow.
fn usual_place(frog: Frog, shows_forces: Bool) -> Area {
  aside = if shows_forces { 52.0.copysign(stage.width / 2.0 - frog.feet.x) } else { 0.0 }
  perch = stage.perch_under(frog.feet)
  y = if perch is :pad(_) and frog.altitude() < 54.0 {
    perch.top() + 44.0
  } else {
    frog.feet.y + 30.0
  }

  tag_near(frog, vec2(frog.feet.x + aside, y))
}

fn grid_round(frog: Frog, shows_forces: Bool) -> List<Area> {
  var grid = List<Area>()
  middle = frog.center()
  for row in -farthest_row..=farthest_row {
    for column in columns {
      if shows_forces and column == 0.0 { continue }
      grid.push(tag_near(frog, middle + vec2(column * grid_step.x, F64(row) * grid_step.y)))
    }
  }

  grid
}

// Whether another frog is nearer to a name than its own is.
fn is_misleading(place: Area, own: Vector, centers: [Vector]) -> Bool {
  distance = (place.center - own).length()
  centers.any(center => (place.center - center).length() < distance)
}

fn best_place(frog: Frog, world: World, taken: [Area], shows_forces: Bool) -> Area {
  claim not taken.any(other => result.overlaps(other))

  usual = usual_place(frog, shows_forces)
  (bodies, props, own) = (world.frogs.map(area_of), props_of(world), frog.center())
  centers = world.frogs.map(each_frog => each_frog.center())
  free = ([usual] + grid_round(frog, shows_forces)).filter(
    place => not taken.any(other => place.overlaps(other))
  )
  best = free.min_by(place => {
    // Unless it's rounded, two places that tie would take turns as the frog moves.
    (if place == usual { 0.0 } else { (place.center - own).length().round() })
      + on_a_frog * F64(bodies.count(body => place.overlaps(body)))
      + nearer_another_frog * F64(Int(is_misleading(place, own, centers)))
      + on_a_prop * F64(props.count(prop => place.overlaps(prop)))
  })

  best else panic("three names can't cover the whole grid")
}

fn places(world: World, shows_forces: Bool) -> List<Area> {
  // No name covers another.
  claim result.size == world.frogs.size and every later, place in result {
    every earlier in 0..later { not place.overlaps(result[earlier]) }
  }

  var taken = List<Area>()
  for frog in world.frogs { taken.push(best_place(frog, world, taken, shows_forces)) }
  taken
}

// A name is tied to its frog if it has had to move, is far off, or might be taken for another's.
fn needs_thread(place: Area, frog: Frog, world: World, shows_forces: Bool) -> Bool {
  centers = world.frogs.map(each_frog => each_frog.center())
  place != usual_place(frog, shows_forces)
    or (place.center - frog.center()).length() > longest_gap
    or is_misleading(place, frog.center(), centers)
}

pub fn draw(pen: Pen, world: World, shows_forces: Bool) {
  all = places(world, shows_forces)
  for index, frog in world.frogs {
    if needs_thread(all[index], frog, world, shows_forces) { draw_thread(pen, all[index], frog) }
  }

  for index, frog in world.frogs {
    tag(pen, tissue(frog.name).light, all[index].center, frog.name.label)
  }
}

fn draw_thread(pen: Pen, place: Area, frog: Frog) {
  toward = frog.center() - place.center
  to_edge = min(place.reach.x / toward.x.abs(), place.reach.y / toward.y.abs())
  line(pen, tissue(frog.name).light, 2.0, [place.center + toward * to_edge, frog.center()])
}
