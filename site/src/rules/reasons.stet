// What the commentary asks of the charges, before it gives a reason for a frog's movement. None of
// it has any effect on a tick.
import ./coulomb
import ./field
import ./frog { Frog }
import ./sites { End, Name, Pad, Patch }
import ./world { World }

// How hard the charges of the other sign draw one end of a frog upward.
pub fn attraction(world: World, frog: Frog, end: End) -> F64 {
  sign = world.ledger.at(:frog(frog.name, end)).sign()
  unlike = field.all_places(world.rod, world.frogs)
    .filter(place => world.ledger.at(place.site).sign() == -sign)
  -field.pull_on(frog, unlike, world.ledger).on(end).y
}

// Whether the rod is driving a frog away.
pub fn repels(world: World, frog: Frog) -> Bool {
  world.pull_on(frog).is_along(-world.rod.way_from(frog.center()))
}

// Whether a frog has a pad's sign, and that pad alone pushes it up by more than its weight.
pub fn pad_throws(world: World, frog: Frog, pad: Pad) -> Bool {
  claim result == is_pushed_off(world, frog, pad)

  world.ledger.on_frog(frog.name).sign() * world.ledger.on_pad(pad).sign() > 0
    and field.pull_on(frog, field.spots_of(pad), world.ledger).lift() > frog.weight()
}

pub spec fn is_pushed_off(world: World, frog: Frog, pad: Pad) -> Bool {
  on_frog = world.ledger.at(:frog(frog.name, :head)) + world.ledger.at(:frog(frog.name, :tail))
  on_pad = coulomb.spots_of(pad).sum(spot => world.ledger.at(spot.site))
  ((on_frog > 0 and on_pad > 0) or (on_frog < 0 and on_pad < 0))
    and coulomb.pull_on(frog, coulomb.spots_of(pad), world.ledger).lift() > frog.weight()
}

// Whether a frog's overall charge has the sign of the nearest patch that has any.
pub fn has_like_charge(world: World, frog: Frog) -> Bool {
  claim if result { shares_a_sign(world, frog.name) }

  charged = field.patches_of(world.rod).filter(place => world.ledger.at(place.site) != 0)
  nearest = charged.min_by(place => (place.position - frog.center()).length()) else return false
  world.ledger.on_frog(frog.name).sign() == world.ledger.at(nearest.site).sign()
}

pub spec fn shares_a_sign(world: World, name: Name) -> Bool {
  charge = world.ledger.at(:frog(name, :head)) + world.ledger.at(:frog(name, :tail))
  any patch: Patch {
    (charge > 0 and world.ledger.at(:rod(patch)) > 0)
      or (charge < 0 and world.ledger.at(:rod(patch)) < 0)
  }
}
