// How a frog moves: under the electric pull and its own weight, beside a neighbor, and in a hand.
import math { pi, tau }
import vectors { vec2 }
import ./field
import ./frog { Frog, Grip, Pull, end_on_body, half_height, half_stance }
import ./ledger { Ledger }
import ./rod { Rod }
import ./sites { End }
import ./stage { Perch }

// Time passes in ticks of this many seconds, so that the show is the same on every screen.
pub const tick = 1.0 / 240.0

// Tissue falls slowly, and the air soon stops it. These shares are of one tick's speed.
const gravity = 520.0
const speed_kept = 0.989
const spin_kept = 0.97
const top_speed = 1100.0
const top_falling_speed = 420.0
const top_spin = 14.0
const nimbleness = 70.0
const levelling = 14.0
const glide = 5.0

const friction = 0.45
const steepest_rearing = 0.95
const margin = 60.0
const ceiling = 80.0

// Frogs that sit closer together than this shuffle apart.
pub const elbow_room = 84.0
const shuffle_speed = 70.0

pub fn advance(
  edit frog: Frog,
  pull: Pull,
  rod: Rod,
  may_grip: Bool = true,
  in_lull: Bool = false,
) {
  spec was_sitting = (old frog).stance is :sitting(_)
  spec is_lifted = pull.lift() > (old frog).weight()

  // A sitting frog takes off when the pull exceeds its weight, and otherwise it doesn't rise.
  claim if was_sitting and is_lifted { frog.stance is :flying }
  claim if was_sitting and not is_lifted {
    identical(frog.feet.y, (old frog).feet.y) and frog.velocity.y == 0.0
  }

  // Nothing but the pull holds a frog to the rod, so without it the rod can't carry one anywhere.
  claim if frog.stance is :clinging(_) { is_lifted }
  claim if (old frog).stance is :clinging(_) and not is_lifted {
    identical(frog.feet, (old frog).feet)
  }

  // Wherever a frog is, only such a pull raises it, and nothing takes it off the stage.
  claim if is_in_place(old frog) and was_raised(old frog, frog) { is_lifted }
  claim if is_in_place(old frog) { is_in_place(frog) }
  claim if frog.stance is :sitting(perch) { is_over(frog.feet.x, perch) }

  // A grip's clock starts at zero, and keeps the show's time.
  claim if frog.stance is :clinging(grip) {
    identical(
      grip.seconds,
      if (old frog).stance is :clinging(before) { before.seconds + tick } else { 0.0 },
    )
  }

  // In a lull, a frog can only sink toward flat, so it can't go on rocking.
  claim if in_lull { not tilts_further(old frog, frog) }

  claim frog.name == (old frog).name

  match frog.stance {
    :sitting(_) if pull.lift() > frog.weight() => frog.stance = :flying
    :sitting(perch) => sit(edit frog, pull, perch, in_lull)
    :flying => fly(edit frog, pull, rod, may_grip, in_lull)
    :clinging(grip) if frog.can_cling(grip.end, pull, rod) =>
      cling(edit frog, pull, rod, grip, in_lull)
    :clinging(_) => frog.stance = :flying
    :held => {}
  }
}

// A frog is on the stage, and one that sits is level with its perch. The limits are worded so that
// they don't rule out a NaN, which is left to tests.
pub spec fn is_in_place(frog: Frog) -> Bool {
  not (frog.feet.x < 60.0 or frog.feet.x > 1140.0 or frog.feet.y < 75.0 or frog.feet.y > 596.0)
    and if frog.stance is :sitting(perch) { frog.feet.y == perch.top() }
}

pub spec fn stay_in_place(before: [Frog], after: [Frog]) -> Bool {
  before.size == after.size and every index, frog in before {
    after[index].name == frog.name and if is_in_place(frog) { is_in_place(after[index]) }
  }
}

// Whether the frogs differ in nothing but their stances.
pub spec fn stand_alike(one: [Frog], other: [Frog]) -> Bool {
  one.size == other.size
    and every index, frog in other { identical(frog, Frog { ..one[index], stance: frog.stance }) }
}

spec fn is_over(x: F64, perch: Perch) -> Bool {
  match perch {
    :bank => x < 500.0
    :pond => not x < 500.0
    :pad(pad) => (x - stage.pad_center(pad).x).abs() <= 80.0
  }
}

// Whether a tick has given a frog upward speed, or taken it higher than it would have coasted.
pub spec fn was_raised(before: Frog, after: Frog) -> Bool {
  if before.velocity.y < 0.0 {
    after.velocity.y < before.velocity.y or after.feet.y < before.feet.y + before.velocity.y * tick
  } else {
    after.velocity.y < 0.0 or after.feet.y < before.feet.y
  }
}

spec fn tilts_further(before: Frog, after: Frog) -> Bool { after.tilt.abs() > before.tilt.abs() }

fn sit(edit frog: Frog, pull: Pull, perch: Perch, in_lull: Bool) {
  claim if frog.stance is :sitting(under) { is_over(frog.feet.x, under) }
  claim if in_lull { not tilts_further(old frog, frog) }

  rear(edit frog, pull, in_lull)
  if in_lull { frog.velocity = vec2(0.0, 0.0) } else { slide(edit frog, pull) }
  below = stage.perch_under(frog.feet)
  frog.stance = if below.top() > perch.top() { :flying } else { :sitting(below) }
}

// The frog pivots on one end, so the other has only its own half of the weight to lift.
fn rear(edit frog: Frog, pull: Pull, in_lull: Bool) {
  spec half = (old frog).weight() / 2.0
  claim if (old frog).tilt == 0.0 and frog.tilt != 0.0 {
    -pull.head.y > half or -pull.tail.y > half
  }

  claim if in_lull { not tilts_further(old frog, frog) }

  end = rising_end(frog, pull) else return
  side = if end == :head { 1.0 } else { -1.0 }
  lever = frog.turned(end_on_body(end) + vec2(side * half_stance, 0.0))
  var force = pull.on(end) + vec2(0.0, frog.weight() / 2.0)

  // A shove toward the pivot can't prop up an end that the pull is too weak to hold.
  if force.y >= 0.0 and force.x * side * frog.facing.sign < 0.0 { force.x = 0.0 }
  speed_up_spin(edit frog, lever, force)

  // A frog that has landed steeply topples back, and doesn't snap to the limit.
  var steepest = max(steepest_rearing, frog.tilt.abs() - top_spin * tick)

  // In a lull no end rises, and one sinks only if the pull is too weak to hold it.
  if in_lull {
    steepest = min(steepest, frog.tilt.abs())
    if force.y < 0.0 { frog.spin = 0.0 }
  }

  wanted = (frog.tilt + frog.spin * tick) * side
  if not (0.0 < wanted < steepest) { frog.spin = 0.0 }
  frog.tilt = min(max(wanted, 0.0), steepest) * side
}

fn rising_end(frog: Frog, pull: Pull) -> End? {
  if frog.tilt != 0.0 {
    return if frog.tilt > 0.0 { :head } else { :tail }
  }

  end: End = if pull.head.y <= pull.tail.y { :head } else { :tail }
  if -pull.on(end).y > frog.weight() / 2.0 { end } else { none }
}

fn slide(edit frog: Frog, pull: Pull) {
  speed = (frog.velocity.x + pull.total().x / frog.weight() * gravity * tick) * speed_kept
  slowed = (speed.abs() - friction * gravity * tick).clamp(0.0, top_speed)
  frog.velocity = vec2(slowed.copysign(speed), 0.0)
  move_sideways(edit frog)
}

fn fly(edit frog: Frog, pull: Pull, rod: Rod, may_grip: Bool, in_lull: Bool) {
  claim if (old frog).stance is :flying and frog.stance is :sitting(under) {
    is_over(frog.feet.x, under)
  }

  frog.spin -= frog.tilt * levelling * tick
  swing(edit frog, body_toward(frog, :head), (pull.head - pull.tail) / 2.0, in_lull)

  // In a lull, a glide ends for good at the rod or a perch. Otherwise a frog could go on landing by
  // a neighbor and being nudged back, or catching at the rod and slipping off.
  rests_at_rod = in_lull and frog.end_touching(rod) is not none
  has_stopped = rests_at_rod or (in_lull and frog.velocity.x == 0.0)
  if has_stopped { frog.velocity.x = 0.0 } else { drift(edit frog, pull) }
  rise_or_fall(edit frog, pull.lift())

  if may_grip
      and not rests_at_rod
      and frog.end_touching(rod) is some(end)
      and frog.can_cling(end, pull, rod) {
    // The end presses in a little, so that rounding can't part it from the rod.
    position = frog.position(end).mix(rod.nearest_to(frog.position(end)), 0.03)
    frog.stance = :clinging(Grip { end, offset: position - rod.center })
    frog.velocity = vec2(0.0, 0.0)
  }
}

// Like any tilted sheet of paper, a falling frog skates toward its lower end.
fn drift(edit frog: Frog, pull: Pull) {
  skating = -frog.tilt.sin() * frog.facing.sign * max(frog.velocity.y, 0.0) * glide
  push = pull.total().x / frog.weight() * gravity + skating
  frog.velocity.x = (frog.velocity.x * speed_kept + push * tick).clamp(-top_speed, top_speed)
  move_sideways(edit frog)
}

fn rise_or_fall(edit frog: Frog, lift: F64) {
  // A frog in the air never starts upward unless the pull exceeds its weight.
  claim if (old frog).velocity.y >= 0.0 and lift <= (old frog).weight() { frog.velocity.y >= 0.0 }
  claim if is_in_place(old frog) and was_raised(old frog, frog) { lift > (old frog).weight() }
  claim if is_in_place(old frog) and (old frog).stance is :flying { is_in_place(frog) }
  claim if (old frog).stance is :flying and frog.stance is :sitting(under) {
    is_over(frog.feet.x, under)
  }

  below = stage.perch_under(frog.feet)
  fall = frog.velocity.y * speed_kept + (frog.weight() - lift) / frog.weight() * gravity * tick

  // The `prove` steps never run. Floats round, so the prover has to be led through the sums one at
  // a time, to see that a frog which isn't lifted rises no faster than it was already coasting.
  // Upward speeds are negative, and the steps say "not less than" so as to be true of a NaN too.
  spec speed = frog.velocity.y
  spec is_lifted = lift > frog.weight()

  // The net force isn't upward, and the air only slows a rise. So `fall` is no faster upward.
  prove if not is_lifted {
    not (frog.weight() - lift) / frog.weight() * gravity * tick < 0.0
  }

  prove if speed < 0.0 { speed * speed_kept >= speed }
  prove if not is_lifted and speed < 0.0 { not fall < speed }
  prove if not is_lifted and not speed < 0.0 { not fall < 0.0 }
  frog.velocity.y =
    fall.clamp(if frog.feet.y <= ceiling { 0.0 } else { -top_speed }, top_falling_speed)

  // The limits on speed keep that true, so the frog goes no higher than it would have coasted.
  prove if not is_lifted and speed < 0.0 { not frog.velocity.y < speed }
  prove if not is_lifted and speed < 0.0 { not frog.velocity.y * tick < speed * tick }
  prove if speed < 0.0 { not frog.feet.y < frog.feet.y + speed * tick }
  frog.feet.y += frog.velocity.y * tick
  prove if not is_lifted { not was_raised(old frog, frog) }

  // Landing can't raise it either, since the perch wasn't above its feet.
  prove if is_in_place(old frog) { not below.top() < (old frog).feet.y }
  if frog.feet.y > below.top() {
    frog.feet.y = below.top()
    frog.velocity.y = 0.0
    frog.stance = :sitting(below)
  }
}

fn cling(edit frog: Frog, pull: Pull, rod: Rod, grip: Grip, in_lull: Bool) {
  free: End = if grip.end == :head { :tail } else { :head }
  force = pull.on(free) + vec2(0.0, frog.weight() / 2.0)
  swing(edit frog, body_toward(frog, free), force, in_lull)

  // The floor, a pad or any edge of the stage can scrape the frog off.
  wanted = frog.feet + (rod.center + grip.offset - frog.position(grip.end))
  lowest = stage.perch_under(frog.feet).top()
  frog.feet = vec2(on_stage(wanted.x), wanted.y.clamp(ceiling, lowest))

  frog.stance = if frog.end_touching(rod) is not none {
    :clinging(Grip { ..grip, seconds: grip.seconds + tick })
  } else {
    :flying
  }
}

// Puts the frog in a hand at `point`, where it stays until it's let go.
pub fn hold(edit frog: Frog, point: stage.Vector) {
  claim is_in_place(frog)

  // A frog that would be partway through a pad is stood on top of it.
  x = on_stage(point.x)
  lowest = stage.perch_under(vec2(x, point.y - half_height)).top()
  feet = vec2(x, (point.y + half_height).clamp(ceiling, lowest))
  frog = Frog { name: frog.name, facing: frog.facing, stance: :held, feet }
}

// A frog that has landed on another slips off it, so that neither stays hidden.
pub fn make_room(edit frogs: List<Frog>) {
  claim stay_in_place(old frogs, frogs)
  claim every index, frog in old frogs {
    identical(frogs[index], Frog { ..frog, feet: frogs[index].feet })
      and identical(frogs[index].feet.y, frog.feet.y)
  }

  for later in 0..frogs.size {
    for earlier in 0..later {
      apart = frogs[later].feet - frogs[earlier].feet
      are_sitting = frogs[later].stance is :sitting(_) and frogs[earlier].stance is :sitting(_)
      if not (are_sitting and apart.y == 0.0 and apart.x.abs() < elbow_room) { continue }
      shift = (shuffle_speed * tick).copysign(apart.x)
      nudge(edit frogs[later], shift)
      nudge(edit frogs[earlier], -shift)
    }
  }
}

// A frog's ends lie on a slant, so the field of a rod that's behind it can cross them squarely, and
// shift no charge. The bank has none to give it either, so there it swings round, as a compass
// needle would. That has to gain a whole electron, so a trembling rod can't swing it to and fro.
pub fn turn_round(edit frogs: List<Frog>, rod: Rod, ledger: Ledger) {
  claim stay_in_place(old frogs, frogs)
  claim every index, frog in old frogs {
    identical(frogs[index], Frog { ..frog, facing: frogs[index].facing })
  }

  for edit frog in frogs {
    if frog.stance is not :sitting(:bank) or frog.tilt != 0.0 { continue }
    turned = Frog { ..frog, facing: if frog.facing == :left { :right } else { :left } }
    gain = field.shift_along(turned, rod, ledger) - field.shift_along(frog, rod, ledger)
    if gain >= 1.0 { frog = turned }
  }
}

fn nudge(edit frog: Frog, distance: F64) { frog.feet.x = on_stage(frog.feet.x + distance) }

fn on_stage(x: F64) -> F64 { x.clamp(margin, stage.width - margin) }

fn move_sideways(edit frog: Frog) {
  wanted = frog.feet.x + frog.velocity.x * tick
  frog.feet.x = on_stage(wanted)
  if frog.feet.x != wanted { frog.velocity.x *= -0.4 }
}

fn body_toward(frog: Frog, end: End) -> stage.Vector { frog.position(end) - frog.center() }

fn speed_up_spin(edit frog: Frog, lever: stage.Vector, force: stage.Vector) {
  torque = -lever.normalize_or_zero().cross(force) * frog.facing.sign
  spin = frog.spin * spin_kept + torque / frog.weight() * nimbleness * tick
  frog.spin = spin.clamp(-top_spin, top_spin)
}

fn swing(edit frog: Frog, lever: stage.Vector, force: stage.Vector, in_lull: Bool) {
  if in_lull {
    frog.spin = 0.0
    return
  }

  speed_up_spin(edit frog, lever, force)
  frog.tilt = (frog.tilt + frog.spin * tick + pi).floor_mod(tau) - pi
}
