// What lingers for a moment so that the eye can catch it: an electron's hop, a spark, a splash, and
// the path of a leap. None of it has any effect on the rules.
import browser
import math { tau }
import vectors { vec2 }
import ../rules/field { Place }
import ../rules/frog { Frog }
import ../rules/ledger { Hop }
import ../rules/motion { tick }
import ../rules/sites { Name }
import ../rules/stage { Vector }
import ../rules/world { World }
import ./frogs { tissue }
import ./marks { minus_color }
import ./pen { Pen, disc, line }

const most_traces = 240
const dot_spacing = 16.0
const spark_spacing = 70.0

pub type Shape =
  | electron(from: Vector, to: Vector)
  | spark(Vector)
  | splash(F64)
  | dot(Name, Vector)

fn Shape.seconds(self) -> F64 {
  match self {
    :electron(_, _) | :spark(_) => 0.3
    :splash(_) => 0.9
    :dot(_, _) => 2.5
  }
}

// `age` runs from 0 to 1.
pub data Trace { shape: Shape, age: F64 = 0.0 }
pub data Traces { all: List<Trace> = [] }

pub fn Traces.observe(edit self, before: [Frog], world: World, hops: [Hop]) {
  for edit item in @all { item.age += tick / item.shape.seconds() }
  @all.retain(item => item.age < 1.0)
  for index, frog in world.frogs { @follow(before[index], frog) }

  if hops.is_empty() { return }
  places = field.all_places(world.rod, world.frogs)
  for hop in hops {
    (from, to) = path_of(hop, places) else continue
    @add(:electron(from, to))
    if hop.drains_rod() { @add(:spark(from.mix(to, 0.5))) }
  }
}

fn Traces.add(edit self, shape: Shape) {
  if @all.size < most_traces and not @all.any(item => covers(item.shape, shape)) {
    @all.push(Trace { shape })
  }
}

fn Traces.follow(edit self, before: Frog, after: Frog) {
  if after.stance is :sitting(:pond) and before.stance is not :sitting(:pond) {
    @add(:splash(after.feet.x))
  }

  if after.stance is :flying { @add(:dot(after.name, after.center())) }
}

// Whether one shape is so like another that drawing both would only be clutter.
fn covers(one: Shape, other: Shape) -> Bool {
  match (one, other) {
    (:dot(_, here), :dot(_, there)) => (here - there).length() < dot_spacing
    (:spark(here), :spark(there)) => (here - there).length() < spark_spacing
    else => one == other
  }
}

// A cloth or the ground has no one place, so a hop to or from it starts or ends nearby.
fn path_of(hop: Hop, places: [Place]) -> (Vector, Vector)? {
  from = places.first_where(place => place.site == hop.from)?.position
  to = places.first_where(place => place.site == hop.to)?.position
  known = try (if from is none { to } else { from })
  is_grounded = hop.from is :ground or hop.to is :ground
  nearby = vec2(known.x, if is_grounded { stage.floor + 40.0 } else { known.y - 50.0 })
  (from else nearby, to else nearby)
}

pub fn draw_paths(pen: Pen, traces: Traces) {
  for item in traces.all {
    :dot(name, at) = item.shape else continue
    disc(pen, tissue(name).middle, at, 3.2 * (1.0 - item.age))
  }
}

pub fn draw_in_front(pen: Pen, traces: Traces, shows_marks: Bool) {
  for item in traces.all {
    pen.global_alpha = 1.0 - item.age * item.age
    match item.shape {
      :electron(from, to) if shows_marks => draw_electron(pen, from.mix(to, item.age))
      :spark(at) => draw_spark(pen, at, item.age)
      :splash(x) => draw_splash(pen, x, item.age)
      else => {}
    }
  }

  pen.global_alpha = 1
}

// Its pale color sets a moving electron apart from the marks that count.
fn draw_electron(pen: Pen, at: Vector) {
  disc(pen, "rgb(120 196 255 / 0.5)", at, 10.0)
  disc(pen, "#fff", at, 5.5)
  line(pen, minus_color, 1.8, [at - vec2(3.0, 0.0), at + vec2(3.0, 0.0)])
}

fn draw_spark(pen: Pen, at: Vector, age: F64) {
  for ray in 0..7 {
    angle = F64(ray) * tau / 7.0 + at.x
    reach = vec2(angle.cos(), angle.sin()) * (16.0 + age.sqrt() * 44.0)
    kink = reach.perpendicular() * 0.09
    line(pen, "#fff6c2", 2.5, [
      at + reach * 0.45,
      at + reach * 0.72 + kink,
      at + reach * 0.7 - kink,
      at + reach,
    ])
  }
}

fn draw_splash(pen: Pen, x: F64, age: F64) {
  for drop in -4..=4 {
    height = (36.0 - F64(drop.abs()) * 5.0) * 4.0 * age * (1.0 - age)
    disc(pen, "#aef0e8", vec2(x + F64(drop) * (7.0 + age * 12.0), stage.floor - height), 3.0)
  }
}
