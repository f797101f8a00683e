// The last thing that happens to a frog in a tick: the rod lets go of it, unless it's still drawn.
import ./contact
import ./coulomb
import ./drain
import ./field
import ./frog { Frog, Pull }
import ./ledger { Ledger }
import ./motion { stand_alike }
import ./rod { Rod }
import ./sites { End, Patch, Site }
import ./world { World }

// Charge that has just moved can turn a pull into a push, so the rod lets go before that's shown.
pub fn let_go_unless_drawn(edit world: World) {
  spec before = (old world).frogs
  spec rod = (old world).rod
  spec ledger = (old world).ledger
  spec places = coulomb.sources(rod, before)
  claim if world.pulls() returns shown { cling_only_if_drawn(world.frogs, shown, rod) }

  // Only the stances of clinging frogs change.
  claim identical(world, World { ..old world, frogs: world.frogs })
  claim stand_alike(before, world.frogs) and keep_their_seats(before, world.frogs)

  // So all that the flow of charge has just made true still holds.
  claim identical(coulomb.sources(rod, world.frogs), places)
  claim every patch: Patch {
    if drain.is_drawn_on(rod, patch, before) { drain.is_drawn_on(rod, patch, world.frogs) }
  }

  claim stay_joined(before, world.frogs, rod)
  claim stay_level(before, world.frogs, places, ledger)
  claim if coulomb.pond_opposes_rod(rod, before, ledger) {
    coulomb.pond_opposes_rod(rod, world.frogs, ledger)
  }

  if not world.frogs.any(frog => frog.stance is :clinging(_)) { return }
  loosen_grips(edit world.frogs, world.pulls(), world.rod)
  proof pulls_ignore_stance(old world, world)
  proof contacts_outlast_release(before, world.frogs, rod)
  proof levels_outlast_release(before, world.frogs, places, ledger)
  proof pond_outlasts_release(before, world.frogs, rod, ledger)
}

fn loosen_grips(edit frogs: List<Frog>, pulls: [Pull], rod: Rod) {
  require pulls.size == frogs.size
  claim stand_alike(old frogs, frogs) and keep_their_seats(old frogs, frogs)
  claim cling_only_if_drawn(frogs, pulls, rod)
  claim every patch: Patch {
    if drain.is_drawn_on(rod, patch, old frogs) { drain.is_drawn_on(rod, patch, frogs) }
  }

  for index, edit frog in frogs {
    if frog.stance is :clinging(grip) and not frog.can_cling(grip.end, pulls[index], rod) {
      frog.stance = :flying
    }
  }
}

pub spec fn cling_only_if_drawn(frogs: [Frog], pulls: [Pull], rod: Rod) -> Bool {
  every index, frog in frogs {
    if frog.stance is :clinging(_) {
      (pull, way) = (pulls[index], rod.nearest_to(frog.center()) - frog.center())
      pull.from_rod.dot(way) > 0.0 and pull.total().dot(way) > 0.0 and pull.lift() > frog.weight()
    }
  }
}

// Whether the only change of stance is that a frog which was clinging may now be flying.
spec fn keep_their_seats(before: [Frog], after: [Frog]) -> Bool {
  before.size == after.size and every index, frog in before {
    if frog.stance is :clinging(_) {
      after[index].stance is :clinging(_) | :flying
    } else {
      identical(after[index].stance, frog.stance)
    }
  }
}

spec fn stay_joined(before: [Frog], after: [Frog], rod: Rod) -> Bool {
  every one: Site {
    every other: Site {
      if contact.are_joined(one, other, rod, before) { contact.are_joined(one, other, rod, after) }
    }
  }
}

spec fn stay_level(before: [Frog], after: [Frog], places: [field.Place], ledger: Ledger) -> Bool {
  if every frog in before { coulomb.frog_is_level(frog, places, ledger) } {
    every frog in after { coulomb.frog_is_level(frog, places, ledger) }
  }
}

proof fn contacts_outlast_release(before: [Frog], after: [Frog], rod: Rod) {
  require stand_alike(before, after) and keep_their_seats(before, after)
  claim stay_joined(before, after, rod)

  prove every index, frog in before {
    after[index].name == frog.name
      and every end: End { identical(after[index].position(end), frog.position(end)) }
  }
}

proof fn levels_outlast_release(
  before: [Frog],
  after: [Frog],
  places: [field.Place],
  ledger: Ledger,
) {
  require stand_alike(before, after) and keep_their_seats(before, after)
  claim stay_level(before, after, places, ledger)

  prove every index, frog in after {
    every end: End {
      identical(coulomb.end_of(frog, end), coulomb.end_of(before[index], end))
    }
  }
}

proof fn pond_outlasts_release(before: [Frog], after: [Frog], rod: Rod, ledger: Ledger) {
  require stand_alike(before, after) and keep_their_seats(before, after)
  claim if coulomb.pond_opposes_rod(rod, before, ledger) {
    coulomb.pond_opposes_rod(rod, after, ledger)
  }

  prove every index, frog in after {
    contact.stands_in_pond(frog) == contact.stands_in_pond(before[index])
      and identical(frog.center(), before[index].center())
      and identical(coulomb.ends_of(frog), coulomb.ends_of(before[index]))
  }
}

// Letting a frog go changes no force, so the pulls that decided it are the ones that are shown.
proof fn pulls_ignore_stance(one: World, other: World) {
  require identical(one.rod, other.rod) and identical(one.ledger, other.ledger)
  require stand_alike(one.frogs, other.frogs)
  claim if one.pulls() returns these and other.pulls() returns those { identical(these, those) }
  claim identical(coulomb.sources(one.rod, one.frogs), coulomb.sources(other.rod, other.frogs))

  flat_map_same(one.frogs, coulomb.ends_of, other.frogs, coulomb.ends_of)
}
