// Coulomb's law, between the charges on the rod, the pads and the frogs.
import vectors { vec2 }
import ./coulomb
import ./frog { Frog, Pull }
import ./ledger { Ledger }
import ./rod { Rod }
import ./sites { End, Name, Pad, Patch, Site, Spot, patch_count, spot_count }
import ./stage { Vector }

// This turns charge squared over distance squared into the units of a frog's weight.
const force_scale = 20000.0

// A site's charge is smeared over about this distance, so no force is ever infinite.
const smear = 36.0

// The potential that a unit gives its own site. The higher it is, the more charge hates a crowd.
const crowding = 1.0 / 32.0

// A site, and where it is just now.
pub data Place { site: Site, position: Vector }

pub fn on_rod(rod: Rod, patch: Patch) -> Place {
  Place { site: :rod(patch), position: rod.patch_position(patch) }
}

pub fn on_foil(pad: Pad, spot: Spot) -> Place {
  Place { site: :foil(pad, spot), position: stage.spot_position(pad, spot) }
}

pub fn on_frog(frog: Frog, end: End) -> Place {
  Place { site: :frog(frog.name, end), position: frog.position(end) }
}

// Every place whose charge pulls on the others. The cloths hang too far back to count.
pub fn all_places(rod: Rod, frogs: [Frog]) -> List<Place> {
  claim identical(result, coulomb.sources(rod, frogs))

  proof flat_map_same(frogs, ends_of, frogs, coulomb.ends_of)
  on_rod_and_pads(rod) + frogs.flat_map(ends_of)
}

fn on_rod_and_pads(rod: Rod) -> List<Place> {
  claim identical(result, coulomb.rod_and_pads(rod))

  var places = List<Place>()
  for patch in 0..patch_count { places.push(on_rod(rod, patch)) }
  for pad in Pad.all {
    for spot in 0..spot_count { places.push(on_foil(pad, spot)) }
  }

  places
}

pub fn patches_of(rod: Rod) -> List<Place> {
  List.filled_by(patch_count, patch => on_rod(rod, patch))
}

pub fn spots_of(pad: Pad) -> List<Place> {
  claim identical(result, coulomb.spots_of(pad))

  List.filled_by(spot_count, spot => on_foil(pad, spot))
}

pub fn ends_of(frog: Frog) -> List<Place> {
  claim identical(result, coulomb.ends_of(frog))

  [on_frog(frog, :head), on_frog(frog, :tail)]
}

fn closeness(a: Vector, b: Vector) -> F64 {
  1.0 / ((a - b).length_squared() + smear * smear).sqrt()
}

// The force on one positive unit at a point. A frog can't pull on itself, so if the unit is on one,
// that frog's own charges are left out.
pub fn strength_at(point: Vector, places: [Place], ledger: Ledger, on: Name? = none) -> Vector {
  claim if on is some(name) {
    identical(result, coulomb.field_at(point, name, places, ledger) * 20000.0)
  }

  var sum = vec2(0.0, 0.0)
  for at, place in places {
    invariant if on is some(name) {
      identical(sum, coulomb.field_at(point, name, places[..at], ledger))
    }

    units = ledger.at(place.site)
    if units == 0 or (place.site is :frog(owner, _) and on == owner) { continue }
    near = closeness(point, place.position)
    sum += (point - place.position) * (F64(units) * near * near * near)
  }

  sum * force_scale
}

fn force_on(name: Name, end: Place, places: [Place], ledger: Ledger) -> Vector {
  strength_at(end.position, places, ledger, on: name) * F64(ledger.at(end.site))
}

pub fn pull_on(frog: Frog, places: [Place], ledger: Ledger) -> Pull {
  claim identical(result, coulomb.pull_on(frog, places, ledger))

  (head, tail) = (on_frog(frog, :head), on_frog(frog, :tail))
  patches = places.filter(place => place.site is :rod(_))
  Pull {
    head: force_on(frog.name, head, places, ledger),
    tail: force_on(frog.name, tail, places, ledger),
    from_rod: force_on(frog.name, head, patches, ledger)
      + force_on(frog.name, tail, patches, ledger),
  }
}

// The pond is too large for a frog or a pad to change its potential. It does share the rod's, which
// stands in for the way that water shields whatever is close above it.
fn potential(target: Place, places: [Place], ledger: Ledger) -> F64 {
  claim if target.site is not :ground {
    identical(result, coulomb.potential_at(target, places, ledger))
  }

  var sum = 0.0
  for place in places {
    units = ledger.at(place.site)
    if units == 0 or (target.site is :ground and place.site.conducts()) { continue }
    share = if place.site == target.site {
      crowding
    } else {
      closeness(target.position, place.position)
    }

    sum += F64(units) * share
  }

  sum
}

// Whether the rod and a rival, between them, give a frog's middle a potential of the rod's sign.
pub fn rod_prevails(frog: Frog, rod: Rod, rival: [Place], ledger: Ledger) -> Bool {
  claim result == coulomb.rod_prevails(frog, rod, rival, ledger)

  // The middle holds no charge, so it has no site. It borrows the head's, since `potential` uses
  // that only to tell the water and a place's own charge, and a frog is never its own rival.
  middle = Place { ..on_frog(frog, :head), position: frog.center() }
  total = potential(middle, patches_of(rod), ledger) + potential(middle, rival, ledger)
  (ledger.on_rod() < 0 and total < 0.0) or (ledger.on_rod() > 0 and total > 0.0)
}

// How many electrons the rod alone would drive from one end of a frog to the other, counting parts
// of one.
pub fn shift_along(frog: Frog, rod: Rod, ledger: Ledger) -> F64 {
  (head, tail) = (on_frog(frog, :head), on_frog(frog, :tail))
  patches = patches_of(rod)
  voltage = potential(head, patches, ledger) - potential(tail, patches, ledger)
  voltage.abs() / (2.0 * (crowding - closeness(head.position, tail.position)))
}

pub type Flow = forward | backward | still

// Which way an electron would cross from `a` to `b`. It goes only if that lowers the energy of the
// whole stage, and a whole unit can overshoot, so a small voltage moves nothing.
pub fn flow_between(a: Place, b: Place, places: [Place], ledger: Ledger) -> Flow {
  claim if a.site is not :ground and b.site is not :ground {
    (result == :still) == coulomb.are_level(a, b, places, ledger)
  }

  voltage = potential(b, places, ledger) - potential(a, places, ledger)
  is_grounded = a.site is :ground or b.site is :ground
  overshoot = if is_grounded {
    crowding / 2.0
  } else {
    crowding - closeness(a.position, b.position)
  }

  // The margin keeps rounding from passing an electron to and fro in a tie.
  if voltage.abs() <= overshoot + 1e-9 { return :still }
  if voltage > 0.0 { :forward } else { :backward }
}
