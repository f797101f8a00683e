// A slow, plain account of the stage's energy. It works out for itself where each charge is, and
// knows nothing of forces or voltages, so it checks the code and its claims from another side.
import ./frog { Frog }
import ./rod { Rod }
import ./sites { End, Name, Pad, Site }
import ./world { World }

pub data Charge { site: Site, x: F64, y: F64, units: Int }

// Each end is turned about the feet, and the frog is then raised to stand on its lowest corner.
fn place_of(frog: Frog, end: End) -> (F64, F64) {
  (sin, cos) = (frog.tilt.sin(), frog.tilt.cos())
  (ahead, up) = if end == :head { (27.0, 38.0) } else { (-25.0, 16.0) }
  var lowest = 0.0
  for (x, y) in [(-30.0, 0.0), (30.0, 0.0), (48.0, 38.0), (26.0, 62.0), (-42.0, 20.0)] {
    lowest = min(lowest, x * sin + y * cos)
  }

  across = (ahead * cos - up * sin) * (if frog.facing == :right { 1.0 } else { -1.0 })
  (frog.feet.x + across, frog.feet.y - (ahead * sin + up * cos - lowest))
}

// A frog touches a pad with its feet, or with the paper that reaches 20 round either end.
pub fn touches_pad(frog: Frog, pad: Pad) -> Bool {
  (middle, top) = if pad == :low { (900.0, 516.0) } else { (1110.0, 486.0) }
  if frog.feet.y == top and (frog.feet.x - middle).abs() <= 80.0 { return true }
  End.all.any(end => {
    (x, y) = place_of(frog, end)
    beyond = max((x - middle).abs() - 80.0, 0.0)
    beyond * beyond + (y - top) * (y - top) <= 400.0
  })
}

// The rod is 288 long and 30 thick, with round tips.
pub fn touches_rod(frog: Frog, rod: Rod) -> Bool {
  End.all.any(end => {
    (x, y) = place_of(frog, end)
    beyond = max((x - rod.center.x).abs() - 129.0, 0.0)
    beyond * beyond + (y - rod.center.y) * (y - rod.center.y) <= 35.0 * 35.0
  })
}

// The spots of the low pad come first, and then those of the high one.
pub fn charges(world: World) -> List<Charge> {
  var places = List<(Site, (F64, F64))>()
  for (pad, left, top) in [(Pad.low, 836.0, 516.0), (Pad.high, 1046.0, 486.0)] {
    for spot in 0..5 {
      places.push((:foil(pad, spot), (left + 32.0 * F64(spot), top)))
    }
  }

  center = world.rod.center
  for patch in 0..8 {
    places.push((:rod(patch), (center.x - 126.0 + 36.0 * F64(patch), center.y)))
  }

  for frog in world.frogs {
    for end in End.all { places.push((:frog(frog.name, end), place_of(frog, end))) }
  }

  places.map(((site, (x, y))) => Charge { site, x, y, units: world.ledger.at(site) })
}

// The energy of every pair of charges, and of each one's own crowding.
pub fn energy(all: [Charge]) -> F64 {
  var sum = 0.0
  for index, one in all {
    if one.units == 0 { continue }
    sum += F64(one.units * one.units) / 64.0
    for other in all[..index] {
      (across, down) = (one.x - other.x, one.y - other.y)
      sum += F64(one.units * other.units) / (across * across + down * down + 1296.0).sqrt()
    }
  }

  sum * 20000.0
}

// Whether no one electron could lower the energy by moving to another spot of its pad.
pub fn is_spread(world: World, pad: Pad) -> Bool {
  var all = charges(world)
  (now, first) = (energy(all), Int(pad) * 5)
  for from in first..first + 5 {
    for to in first..first + 5 {
      all[from].units += 1
      all[to].units -= 1
      if from != to and energy(all) < now - 0.001 { return false }
      all[from].units -= 1
      all[to].units += 1
    }
  }

  true
}

// How hard the charges of the other sign draw one end of a frog upward.
pub fn drawn_up(world: World, name: Name, end: End) -> F64 {
  all = charges(world)
  own = all.first_where(charge => charge.site == :frog(name, end)) else panic("no such frog")
  unlike = all.filter(
    other => other.units * own.units < 0 and not (other.site is :frog(owner, _) and owner == name)
  )
  (lower, higher) = (Charge { ..own, y: own.y + 0.005 }, Charge { ..own, y: own.y - 0.005 })
  (energy(unlike + [lower]) - energy(unlike + [higher])) / 0.01
}

// How hard one pad alone drives a frog upward.
pub fn pushed_up(world: World, name: Name, pad: Pad) -> F64 {
  all = charges(world)
  foil = all.filter(charge => charge.site is :foil(under, _) and under == pad)
  ends = all.filter(charge => charge.site is :frog(owner, _) and owner == name)
  lower = ends.map(end => Charge { ..end, y: end.y + 0.005 })
  higher = ends.map(end => Charge { ..end, y: end.y - 0.005 })
  (energy(foil + lower) - energy(foil + higher)) / 0.01
}
