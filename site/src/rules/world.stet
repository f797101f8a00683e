// Everything on the stage, and one tick of its time.
import ./field
import ./flow
import ./frog { Frog, Pull }
import ./ledger { Hop, Ledger }
import ./motion { tick }
import ./rod { Rod }
import ./sites { Name, Patch }
import ./stage { Vector }

const elbow_room = 84.0
const shuffle_speed = 70.0
const grab_radius = 46.0

// `hand` is where the rod's center is being taken.
pub data World {
  ledger: Ledger = Ledger(),
  rod: Rod = Rod {},
  hand: Vector = Rod {}.center,
  frogs: List<Frog> = [
    Frog(:bruno, 100.0, :right), Frog(:pip, 290.0, :right), Frog(:moss, 480.0, :left),
    Frog(:lily, 900.0, :left),
  ],
}

// What happened in a tick: the electrons that moved, and the pull that each frog felt.
pub data Tick { hops: List<Hop>, pulls: List<Pull> }

pub fn World.pulls(self) -> List<Pull> {
  places = field.all_places(@rod, @frogs)
  @frogs.map(frog => field.pull_on(frog, places, @ledger))
}

pub fn World.step(edit self) -> Tick {
  // Away from the cloths, charge stays where it was rubbed until something touches that patch.
  claim every patch: Patch {
    stage.cloth_at(@rod.patch_position(patch)) is not none
      or flow.stays_put(old @ledger, @ledger, patch, flow.touching(@rod, patch, @frogs) is not none)
  }

  // Nothing else in a tick, such as the rod or a neighbor, can lift a sitting frog.
  claim @frogs.size == old @frogs.size and result.pulls.size == @frogs.size
  claim every index, frog in old @frogs {
    frog.stance is not :sitting(_)
      or result.pulls[index].lift() > frog.weight()
      or identical(@frogs[index].feet.y, frog.feet.y)
  }

  var hops = List<Hop>()
  if @rod.follow(@hand, tick) { hops = @rod.rub(edit @ledger) }
  pulls = @pulls()
  for index, pull in pulls { motion.advance(edit @frogs[index], pull, @rod) }
  make_room(edit @frogs)
  hops.append(flow.settle(edit @ledger, @rod, @frogs))
  Tick { hops, pulls }
}

// A frog that has landed on another slips off it, so that neither stays hidden.
fn make_room(edit frogs: List<Frog>) {
  for later in 0..frogs.size {
    for earlier in 0..later {
      apart = frogs[later].feet - frogs[earlier].feet
      are_sitting = frogs[later].stance is :sitting(_) and frogs[earlier].stance is :sitting(_)
      if not (are_sitting and apart.y == 0.0 and apart.x.abs() < elbow_room) { continue }
      shift = (shuffle_speed * tick).copysign(apart.x)
      motion.nudge(edit frogs[later], shift)
      motion.nudge(edit frogs[earlier], -shift)
    }
  }
}

pub fn World.frog_at(self, point: Vector) -> Name? {
  nearest = try @frogs.min_by(frog => (frog.center() - point).length())
  if (nearest.center() - point).length() <= grab_radius { nearest.name } else { none }
}

pub fn World.carry(edit self, name: Name, point: Vector) {
  for edit frog in @frogs {
    if frog.name == name { motion.hold(edit frog, point) }
  }
}

pub fn World.let_go(edit self) {
  for edit frog in @frogs {
    if frog.stance is :held { frog.stance = :flying }
  }
}
