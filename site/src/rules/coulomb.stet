// What the claims mean by a pull and a voltage. It's written apart from field.stet, with its own
// numbers, so that a slip there can't change it too.
import vectors { vec2 }
import ./contact
import ./field { Place }
import ./frog { Frog, Pull }
import ./ledger { Ledger }
import ./rod { Rod }
import ./sites { End, Name, Pad, Patch, Spot }
import ./stage { Vector }

spec fn patch_of(rod: Rod, patch: Patch) -> Place {
  Place { site: :rod(patch), position: rod.patch_position(patch) }
}

pub spec fn spot_of(pad: Pad, spot: Spot) -> Place {
  Place { site: :foil(pad, spot), position: stage.spot_position(pad, spot) }
}

pub spec fn spots_of(pad: Pad) -> [Place] {
  [spot_of(pad, 0), spot_of(pad, 1), spot_of(pad, 2), spot_of(pad, 3), spot_of(pad, 4)]
}

spec fn patches_of(rod: Rod) -> [Place] {
  [patch_of(rod, 0), patch_of(rod, 1), patch_of(rod, 2), patch_of(rod, 3)]
    + [patch_of(rod, 4), patch_of(rod, 5), patch_of(rod, 6), patch_of(rod, 7)]
}

pub spec fn rod_and_pads(rod: Rod) -> [Place] { patches_of(rod) + spots_of(:low) + spots_of(:high) }

pub spec fn end_of(frog: Frog, end: End) -> Place {
  Place { site: :frog(frog.name, end), position: frog.position(end) }
}

pub spec fn ends_of(frog: Frog) -> [Place] { [end_of(frog, :head), end_of(frog, :tail)] }

// Everything that pulls: each patch, each spot of both pads, and both ends of each frog.
pub spec fn sources(rod: Rod, frogs: [Frog]) -> [Place] {
  rod_and_pads(rod) + frogs.flat_map(ends_of)
}

// Each charge that isn't on the frog itself adds its units over the square of its distance, which
// is softened by 36.
pub spec fn field_at(point: Vector, name: Name, places: [Place], ledger: Ledger) -> Vector {
  last = places.last() else return vec2(0.0, 0.0)
  others = field_at(point, name, places[..places.size - 1], ledger)
  units = ledger.at(last.site)
  if units == 0 or (last.site is :frog(owner, _) and owner == name) { return others }
  away = point - last.position
  inverse = 1.0 / (away.length_squared() + 36.0 * 36.0).sqrt()
  others + away * (F64(units) * inverse * inverse * inverse)
}

spec fn force_on(frog: Frog, end: End, places: [Place], ledger: Ledger) -> Vector {
  field_at(frog.position(end), frog.name, places, ledger) * 20000.0
    * F64(ledger.at(:frog(frog.name, end)))
}

pub spec fn pull_on(frog: Frog, places: [Place], ledger: Ledger) -> Pull {
  claim if ledger.at(:frog(frog.name, :head)) == 0 and ledger.at(:frog(frog.name, :tail)) == 0 {
    not result.lift() > 0.0
  }

  patches = places.filter(place => place.site is :rod(_))
  Pull {
    head: force_on(frog, :head, places, ledger),
    tail: force_on(frog, :tail, places, ledger),
    from_rod: force_on(frog, :head, patches, ledger) + force_on(frog, :tail, patches, ledger),
  }
}

// Whether these are the pulls that the charges give these frogs.
pub spec fn gives(pulls: [Pull], rod: Rod, frogs: [Frog], ledger: Ledger) -> Bool {
  pulls.size == frogs.size and every index, frog in frogs {
    identical(pulls[index], pull_on(frog, sources(rod, frogs), ledger))
  }
}

// Each charge adds its units over its softened distance, which is 32 for a site's own charge.
pub spec fn potential_at(target: Place, places: [Place], ledger: Ledger) -> F64 {
  last = places.last() else return 0.0
  others = potential_at(target, places[..places.size - 1], ledger)
  units = ledger.at(last.site)
  if units == 0 { return others }
  others + F64(units) * if last.site == target.site { 1.0 / 32.0 } else { nearness(target, last) }
}

spec fn nearness(one: Place, other: Place) -> F64 {
  1.0 / ((one.position - other.position).length_squared() + 36.0 * 36.0).sqrt()
}

// Whether the voltage between two places is too small for one whole electron to lessen it.
pub spec fn are_level(one: Place, other: Place, places: [Place], ledger: Ledger) -> Bool {
  voltage = potential_at(other, places, ledger) - potential_at(one, places, ledger)
  voltage.abs() <= 1.0 / 32.0 - nearness(one, other) + 1e-9
}

// Charge has spread across the foil once every two spots of each pad are level.
pub spec fn foil_is_level(places: [Place], ledger: Ledger) -> Bool {
  every pad: Pad {
    every right: Spot {
      every left in 0..right {
        are_level(spot_of(pad, left), spot_of(pad, right), places, ledger)
      }
    }
  }
}

// Charge has run along a frog, and between each end and some spot of any pad that it touches.
pub spec fn frog_is_level(frog: Frog, places: [Place], ledger: Ledger) -> Bool {
  are_level(end_of(frog, :head), end_of(frog, :tail), places, ledger) and every pad: Pad {
    every end: End {
      if contact.meets_foil(frog, end, pad) {
        any spot: Spot {
          are_level(end_of(frog, end), spot_of(pad, spot), places, ledger)
        }
      }
    }
  }
}

// Whether the rod's charge and a rival's, together, give a frog's middle a potential of the rod's
// overall sign.
pub spec fn rod_prevails(frog: Frog, rod: Rod, rival: [Place], ledger: Ledger) -> Bool {
  // The middle has no site of its own. The head's will do, since it's neither on the rod nor a
  // rival.
  middle = Place { site: :frog(frog.name, :head), position: frog.center() }
  total = potential_at(middle, patches_of(rod), ledger) + potential_at(middle, rival, ledger)
  (ledger.on_rod() < 0 and total < 0.0) or (ledger.on_rod() > 0 and total > 0.0)
}

// Whether a frog has the rod's overall sign, with no excuse: neither pad outweighs the rod where it
// is, and nor does any frog that's out of the pond.
pub spec fn takes_after_rod(frog: Frog, rod: Rod, frogs: [Frog], ledger: Ledger) -> Bool {
  (on_rod, on_frog) = (ledger.on_rod(), ledger.on_frog(frog.name))
  ((on_rod < 0 and on_frog < 0) or (on_rod > 0 and on_frog > 0))
    and rod_prevails(frog, rod, [], ledger)
    and (every pad: Pad { rod_prevails(frog, rod, spots_of(pad), ledger) })
    and every other in frogs {
      contact.stands_in_pond(other) or rod_prevails(frog, rod, ends_of(other), ledger)
    }
}

pub spec fn pond_opposes_rod(rod: Rod, frogs: [Frog], ledger: Ledger) -> Bool {
  every frog in frogs {
    not (contact.stands_in_pond(frog) and takes_after_rod(frog, rod, frogs, ledger))
  }
}
