// Everything on the stage, and one tick of its time.
import ./contact
import ./coulomb
import ./drain
import ./field
import ./flow
import ./frog { Frog, Pull, Stance }
import ./leaks
import ./ledger { Hop, Ledger, accounts_for }
import ./lull { Lull }
import ./motion { is_in_place, stand_alike, stay_in_place, tick, was_raised }
import ./release
import ./rod { Rod, ends_stroke, only_rubs, stroked }
import ./sites { End, Name, Pad, Patch }
import ./stage { Vector }
import ./tries { Tries }

const grab_radius = 56.0

// `hand` is where the rod's center is being taken. `tries` has an entry for each Name.
pub data World {
  ledger: Ledger = Ledger(),
  rod: Rod = Rod {},
  hand: Vector = Rod {}.center,
  frogs: List<Frog> = [
    Frog(:bruno, 100.0, :right), Frog(:pip, 290.0, :right), Frog(:moss, 480.0, :left),
    Frog(:lily, 920.0, :left),
  ],
  tries: List<Tries> = Name.all.map(_ => Tries()),
  lull: Lull = Lull(Rod {}),
}

// What happened in a tick: the electrons that moved, and the pull that each frog felt.
pub data Tick { hops: List<Hop>, pulls: List<Pull> }

// One tick. The rod moves and is rubbed, each frog moves under the pull on it, charge flows, and
// the rod lets go of any frog that it no longer draws. The claims come first, and are most of the
// show's rules. The code is at the end.
pub fn World.step(edit self) -> Tick {
  // Charge moves only by the hops that the class is shown, and each is between things that touch.
  claim accounts_for(result.hops, old @ledger, @ledger)
  claim contact.jump_no_gap(result.hops, @rod, @frogs)

  // So nothing leaks: a frog, a pad or the ground keeps its overall charge while nothing touches
  // it.
  claim every name: Name {
    if contact.is_frog_alone(name, @rod, @frogs) {
      @ledger.on_frog(name) == (old @ledger).on_frog(name)
    }
  } by {
    leaks.frog_gains_nothing(name, result.hops, @rod, @frogs)
  }

  claim every pad: Pad {
    if contact.is_pad_alone(pad, @rod, @frogs) { @ledger.on_pad(pad) == (old @ledger).on_pad(pad) }
  } by {
    leaks.pad_gains_nothing(pad, result.hops, @rod, @frogs)
  }

  claim if contact.is_pond_empty(@rod, @frogs) {
    @ledger.at(:ground) == (old @ledger).at(:ground)
  } by {
    leaks.ground_gains_nothing(result.hops, @rod, @frogs)
  }

  // Charge has spread across both pads, whatever is near them. Only a tick in which 40 electrons
  // have already moved may leave some of that to the next.
  claim result.hops.size >= 40 or coulomb.foil_is_level(coulomb.sources(@rod, @frogs), @ledger)

  // It has also run along each frog, and between that frog and any foil that it touches.
  claim result.hops.size >= 40 or every frog in @frogs {
    coulomb.frog_is_level(frog, coulomb.sources(@rod, @frogs), @ledger)
  }

  // No frog in the pond is then left with the rod's sign, unless another charge outweighs it.
  claim result.hops.size >= 40 or coulomb.pond_opposes_rod(@rod, @frogs, @ledger)

  // Charge stays where it was rubbed. A cloth changes a patch by just one stroke's unit, and
  // otherwise the patch can only drain into something that touches it.
  claim every patch: Patch {
    rubbed = if ends_stroke(old @rod, @rod) {
      stroked(old @ledger, @rod, patch)
    } else {
      (old @ledger).at(:rod(patch))
    }

    drain.only_drains(rubbed, @ledger.at(:rod(patch)), @rod, patch, @frogs)
  }

  // The pulls come from the charges by Coulomb's law, once the rod has moved and been rubbed.
  claim @frogs.size == old @frogs.size and result.pulls.size == @frogs.size
  claim any rubbed: Ledger {
    only_rubs(old @rod, @rod, old @ledger, rubbed)
      and coulomb.gives(result.pulls, @rod, old @frogs, rubbed)
  }

  // A sitting frog takes off when its pull exceeds its weight.
  claim every index, frog in old @frogs {
    if frog.stance is :sitting(_) and result.pulls[index].lift() > frog.weight() {
      @frogs[index].stance is :flying
    }
  }

  // Nothing else in a tick, such as the rod or a neighbor, can lift a sitting frog.
  claim every index, frog in old @frogs {
    frog.stance is not :sitting(_)
      or result.pulls[index].lift() > frog.weight()
      or identical(@frogs[index].feet.y, frog.feet.y)
  }

  // Nor can it raise a frog that's in the air, on the rod or in a hand, or take one off the stage.
  claim every index, frog in old @frogs {
    if is_in_place(frog) and was_raised(frog, @frogs[index]) {
      result.pulls[index].lift() > frog.weight()
    }
  }

  claim stay_in_place(old @frogs, @frogs)

  // A frog with no charge at either end is never pulled hard enough.
  claim every index, frog in old @frogs {
    if result.pulls[index].lift() > frog.weight() {
      any end: End { (old @ledger).at(:frog(frog.name, end)) != 0 }
    }
  }

  // When the tick is over, no frog clings unless the rod attracts it, and the whole force draws it
  // toward the rod and bears its weight.
  claim if @pulls() returns shown { release.cling_only_if_drawn(@frogs, shown, @rod) }

  // The rod moves, and is rubbed.
  var hops = List<Hop>()
  if @rod.follow(@hand, tick) { hops = @rod.rub(edit @ledger) }

  // The frogs move.
  pulls = @pulls()
  prove only_rubs(old @rod, @rod, old @ledger, @ledger)
    and coulomb.gives(pulls, @rod, old @frogs, @ledger)
  for index, pull in pulls {
    may_grip = @tries[Int(@frogs[index].name)].has_another()
    motion.advance(edit @frogs[index], pull, @rod, may_grip: may_grip, in_lull: @lull.has_begun())
  }

  motion.make_room(edit @frogs)
  if not @lull.has_begun() { motion.turn_round(edit @frogs, @rod, @ledger) }

  // Charge flows, which may loosen a grip.
  prove contact.jump_no_gap(hops, @rod, @frogs)
  hops.append(flow.settle(edit @ledger, @rod, @frogs))
  release.let_go_unless_drawn(edit self)

  // These two remember the tick, so that the frogs can come to rest in later ones.
  for frog in @frogs {
    @tries[Int(frog.name)].observe(frog, @ledger.on_frog(frog.name), @rod)
  }

  @lull.observe(@frogs, @ledger, @rod)
  Tick { hops, pulls }
}

pub fn World.pulls(self) -> List<Pull> {
  claim coulomb.gives(result, @rod, @frogs, @ledger)

  places = field.all_places(@rod, @frogs)
  @frogs.map(frog => field.pull_on(frog, places, @ledger))
}

pub fn World.pull_on(self, frog: Frog) -> Pull {
  claim identical(result, coulomb.pull_on(frog, coulomb.sources(@rod, @frogs), @ledger))

  field.pull_on(frog, field.all_places(@rod, @frogs), @ledger)
}

pub fn World.frog_at(self, point: Vector) -> Frog? {
  nearest = try @frogs.min_by(frog => (frog.center() - point).length())
  if (nearest.center() - point).length() <= grab_radius { nearest } else { none }
}

pub fn World.carry(edit self, name: Name, point: Vector) {
  claim identical(self, World { ..old self, frogs: @frogs, lull: @lull })
  claim every index, frog in old @frogs { frog.name == name or identical(@frogs[index], frog) }
  claim stay_in_place(old @frogs, @frogs)

  // While the show is paused, a frog can be moved with no tick to see it in a hand.
  @lull = Lull(@rod)
  for edit frog in @frogs {
    if frog.name == name { motion.hold(edit frog, point) }
  }
}

pub fn World.let_go(edit self) {
  claim identical(self, World { ..old self, frogs: @frogs }) and stand_alike(old @frogs, @frogs)
  claim stay_in_place(old @frogs, @frogs)
  claim every index, frog in old @frogs {
    identical(@frogs[index].stance, if frog.stance is :held { Stance.flying } else { frog.stance })
  }

  for edit frog in @frogs {
    if frog.stance is :held { frog.stance = :flying }
  }
}
