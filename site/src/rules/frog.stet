// A frog's shape, and where its parts are. Its motion is in motion.stet.
import vectors { vec2 }
import ./rod { Rod }
import ./sites { End, Name }
import ./stage { Perch, Vector }

// Points on the body are measured from between the feet, on a frog that sits facing right.
pub table end_on_body(end: End) -> Vector {
  :head => vec2(27.0, -38.0)
  :tail => vec2(-25.0, -16.0)
}

pub const half_stance = 30.0
pub const half_height = 30.0

const outline = [
  vec2(-half_stance, 0.0),
  vec2(half_stance, 0.0),
  vec2(48.0, -38.0),
  vec2(26.0, -62.0),
  vec2(-42.0, -20.0),
]

// How far the paper reaches round the middle of each end.
pub const end_radius = 20.0

// In radians. Anything less is a twitch, which nobody would notice.
const noticed_tilt = 0.3

// The end that's stuck to the rod, where it is from the rod's center, and for how long.
pub data Grip { end: End, offset: Vector, seconds: F64 = 0.0 }

pub type Stance = sitting(Perch) | flying | clinging(Grip) | held

pub table Facing | sign: F64 {
  left           | -1.0
  right          | 1.0
}

// `feet` is level with the frog's lowest point. `tilt` is in radians, and positive is nose up.
pub data Frog {
  name: Name,
  facing: Facing,
  stance: Stance,
  feet: Vector,
  velocity: Vector = vec2(0.0, 0.0),
  tilt: F64 = 0.0,
  spin: F64 = 0.0,
}

// A frog that sits on the highest thing at `x`.
pub fn Frog.new(name: Name, x: F64, facing: Facing) -> Frog {
  perch = stage.perch_under(vec2(x, 0.0))
  Frog { name, facing, stance: :sitting(perch), feet: vec2(x, perch.top()) }
}

pub fn Frog.weight(self) -> F64 { F64(@name.weight) }

pub fn Frog.altitude(self) -> F64 { stage.perch_under(@feet).top() - @feet.y }

// The cards, the commentary and the frog's mouth all go by this, so they change in the same tick.
pub fn Frog.is_rearing(self) -> Bool { @stance is :sitting(_) and @tilt.abs() > noticed_tilt }

// What its feet are on, whether it's sitting there or something has only brought it that low.
pub fn Frog.rests_on(self) -> Perch? {
  if @stance is :sitting(perch) { return perch }
  below = stage.perch_under(@feet)
  if @feet.y == below.top() { below } else { none }
}

// Turns a direction on the body into one on the stage.
pub fn Frog.turned(self, on_body: Vector) -> Vector {
  tilted = on_body.rotate(vec2(@tilt.cos(), -@tilt.sin()))
  vec2(tilted.x * @facing.sign, tilted.y)
}

// Where on the stage the body's points are measured from.
pub fn Frog.origin(self) -> Vector {
  down = vec2(-@tilt.sin(), @tilt.cos())
  var depth = 0.0
  for point in outline { depth = max(depth, point.dot(down)) }
  @feet - vec2(0.0, depth)
}

pub fn Frog.position(self, end: End) -> Vector { @origin() + @turned(end_on_body(end)) }
pub fn Frog.center(self) -> Vector { @position(:head).mix(@position(:tail), 0.5) }

// Where a hand would be, to hold the frog where it is.
pub fn Frog.handhold(self) -> Vector { @feet - vec2(0.0, half_height) }

pub fn Frog.end_touching(self, rod: Rod) -> End? {
  claim if result is some(nearest) { rod.gap_to(@position(nearest)) <= 20.0 }

  end = try End.all.min_by(each_end => rod.gap_to(@position(each_end)))
  if rod.gap_to(@position(end)) <= end_radius { end } else { none }
}

// The rod holds a frog by one end only while the pull bears its weight, and draws both that end and
// its middle toward the rod. It isn't enough that a pad or a neighbor presses it there.
pub fn Frog.can_cling(self, end: End, pull: Pull, rod: Rod) -> Bool {
  pull.lift() > @weight()
    and pull.is_along(rod.way_from(@position(end)))
    and pull.is_along(rod.way_from(@center()))
}

// The electric force on each end of a frog, in the same units as its weight. `from_rod` is the
// rod's part of their total.
pub data Pull {
  head: Vector = vec2(0.0, 0.0),
  tail: Vector = vec2(0.0, 0.0),
  from_rod: Vector = vec2(0.0, 0.0),
}

pub fn Pull.on(self, end: End) -> Vector {
  if end == :head { @head } else { @tail }
}

pub fn Pull.total(self) -> Vector { @head + @tail }

// The upward pull on the whole frog.
pub fn Pull.lift(self) -> F64 { -(@head.y + @tail.y) }

// Whether the whole force and the rod's part of it both have some strength in a direction.
pub fn Pull.is_along(self, way: Vector) -> Bool {
  @total().dot(way) > 0.0 and @from_rod.dot(way) > 0.0
}
