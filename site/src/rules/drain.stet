// How the rod gives up its charge, which it does only where it's touched.
import ./contact
import ./field { Place }
import ./frog { Frog, end_radius }
import ./ledger { Hop, Ledger, accounts_for, toward_zero }
import ./links { foil_at, water_at }
import ./rod { Rod, patch_width }
import ./sites { Pad, Patch, patch_count }
import ./spread { downhill }

// The rod is slow to give up charge, so a frog hangs from it this long before any crosses.
const cling_seconds = 0.7

// A patch holds its last few units too tightly for paper or foil to take. Only water gets them off.
const tightly_held = 3

// Lets each patch that's touched give up one unit. A patch never picks charge up this way.
pub fn discharge(edit ledger: Ledger, rod: Rod, frogs: [Frog], places: [Place]) -> List<Hop> {
  claim accounts_for(result, old ledger, ledger)
  claim contact.jump_no_gap(result, rod, frogs)
  claim every patch: Patch {
    only_drains((old ledger).at(:rod(patch)), ledger.at(:rod(patch)), rod, patch, frogs)
  }

  var hops = List<Hop>()
  for patch in 0..patch_count {
    invariant accounts_for(hops, old ledger, ledger)
    invariant every each: Patch {
      only_drains((old ledger).at(:rod(each)), ledger.at(:rod(each)), rod, each, frogs)
    }

    charge = ledger.at(:rod(patch))
    if charge == 0 { continue }
    other = touching(rod, patch, frogs) else continue
    place = field.on_rod(rod, patch)
    hop = toward_zero(place.site, other.site, charge)
    is_loose = charge.abs() > tightly_held
    if other.site is :ground or (is_loose and downhill(place, other, places, ledger) == hop) {
      ledger.pass(hop)
      hops.push(hop)
    }
  }

  hops
}

// The conductor that a patch is touching, if there is one.
pub fn touching(rod: Rod, patch: Patch, frogs: [Frog]) -> Place? {
  claim if result is some(other) {
    other.site.conducts() and contact.is_touched(rod, patch, frogs)
  }

  claim (result is not none) == is_drawn_on(rod, patch, frogs)
  claim if result is some(other) { contact.patch_meets(rod, patch, other.site, frogs) }

  x = rod.patch_position(patch).x
  match rod.rests_on(patch) {
    some(:pond) => return water_at(x)
    some(:pad(pad)) => return foil_at(pad, x)
    some(:bank) | none => {}
  }

  for frog in frogs {
    if frog.stance is :clinging(grip) and grip.seconds < cling_seconds { continue }
    end = frog.end_touching(rod) else continue
    place = field.on_frog(frog, end)
    if (place.position.x - x).abs() <= patch_width / 2.0 + end_radius {
      prove contact.meets_paper(rod, patch, frog.position(end))
      return place
    }
  }

  none
}

// A patch's charge changes only while something is drawing on it, and only toward zero. It keeps
// its last three units unless it's in the pond.
pub spec fn only_drains(was: Int, now: Int, rod: Rod, patch: Patch, frogs: [Frog]) -> Bool {
  kept = if contact.is_in_pond(rod, patch) { 0 } else { 3 }
  now == was or (is_drawn_on(rod, patch, frogs) and (kept <= now < was or was < now <= -kept))
}

// The pond and the pads draw on any patch that they touch, but a frog doesn't always.
pub spec fn is_drawn_on(rod: Rod, patch: Patch, frogs: [Frog]) -> Bool {
  claim if result { contact.is_touched(rod, patch, frogs) }

  contact.is_in_pond(rod, patch)
    or (any pad: Pad { contact.lies_on(rod, patch, pad) })
    or (any frog in frogs { draws_from(frog, rod, patch) })
}

// A frog takes charge by its nearer end, and not in its first 0.7 seconds of clinging.
spec fn draws_from(frog: Frog, rod: Rod, patch: Patch) -> Bool {
  if frog.stance is :clinging(grip) and grip.seconds < 0.7 { return false }
  frog.end_touching(rod) is some(end) and contact.meets_paper(rod, patch, frog.position(end))
}
