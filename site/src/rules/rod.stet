// The rod, which is always held level, and what rubbing it does.
import vectors { vec2 }
import ./contact
import ./ledger { Hop, Ledger, accounts_for }
import ./sites { Cloth, Patch, Site, patch_count }
import ./stage { Perch, Vector }

pub const patch_width = 36.0
pub const radius = 15.0
pub const half_length = patch_width * F64(patch_count) / 2.0

// The most units that rubbing can leave on one patch.
pub const patch_capacity = 9

// How far the rod has to slide over a cloth for each electron that a patch trades with it.
const stroke_length = 46.0

const top_speed = 2400.0
const eagerness = 24.0

pub data Rod { center: Vector = vec2(600.0, 130.0), stroke: F64 = 0.0 }

pub fn Rod.patch_position(self, patch: Patch) -> Vector {
  @center + vec2((F64(patch) + 0.5) * patch_width - half_length, 0.0)
}

// The point of the rod's center line that's nearest to `point`.
pub fn Rod.nearest_to(self, point: Vector) -> Vector {
  reach = half_length - radius
  @center + vec2((point.x - @center.x).clamp(-reach, reach), 0.0)
}

pub fn Rod.way_from(self, point: Vector) -> Vector { @nearest_to(point) - point }
pub fn Rod.gap_to(self, point: Vector) -> F64 { (point - @nearest_to(point)).length() - radius }

// What a patch is lying on, if anything.
pub fn Rod.rests_on(self, patch: Patch) -> Perch? {
  middle = @patch_position(patch)
  perch = stage.perch_under(middle, reach: patch_width / 2.0)
  if perch.top() - middle.y <= radius + 1.0 { perch } else { none }
}

// The nearest place to `point` where the rod's center leaves all of its patches on the stage.
fn within_stage(point: Vector) -> Vector {
  vec2(
    point.x.clamp(half_length, stage.width - half_length),
    point.y.clamp(radius, stage.floor - radius),
  )
}

// Where a hand has to be to draw the rod along at `velocity`.
pub fn Rod.hand_for(self, velocity: Vector) -> Vector { @center + velocity / eagerness }

// Moves toward the hand, and returns whether that finished a stroke.
pub fn Rod.follow(edit self, hand: Vector, seconds: F64) -> Bool {
  claim result == ends_stroke(old self, self)
  claim identical(@stroke, if result { slid(old self, self) - 46.0 } else { slid(old self, self) })

  toward = within_stage(hand) - @center
  distance = min(toward.length() * eagerness, top_speed) * seconds
  var next = @center + toward.normalize_or_zero() * distance

  // The rod slides along the top of a pad, and climbs one that it meets from the side.
  lowest = stage.perch_under(vec2(next.x, 0.0), reach: half_length).top() - radius
  if @center.y > lowest {
    next = vec2(@center.x, max(@center.y - top_speed * seconds, lowest))
  } else {
    next.y = min(next.y, lowest)
  }

  @stroke += (next - @center).length()
  @center = next
  if @stroke < stroke_length { return false }
  @stroke -= stroke_length
  true
}

// Whether the rod's move from one place to the next completes 46 units of sliding.
pub spec fn ends_stroke(before: Rod, after: Rod) -> Bool { not slid(before, after) < 46.0 }

spec fn slid(before: Rod, after: Rod) -> F64 {
  before.stroke + (after.center - before.center).length()
}

// A patch's charge after a stroke: one lower on wool and one higher on silk, as far as nine.
pub spec fn stroked(ledger: Ledger, rod: Rod, patch: Patch) -> Int {
  charge = ledger.at(:rod(patch))
  if contact.is_against(rod, patch, :wool) { return charge - Int(charge > -9) }
  if contact.is_against(rod, patch, :silk) { return charge + Int(charge < 9) }
  charge
}

// Whether the rod's move, and nothing else, turns one ledger into the other.
pub spec fn only_rubs(from: Rod, to: Rod, before: Ledger, after: Ledger) -> Bool {
  every site: Site {
    match site {
      :cloth(_) => true
      :rod(patch) if ends_stroke(from, to) => after.at(site) == stroked(before, to, patch)
      else => after.at(site) == before.at(site)
    }
  }
}

pub spec fn is_rubbing(hop: Hop, rod: Rod) -> Bool {
  match (hop.from, hop.to) {
    (:cloth(:wool), :rod(patch)) => contact.is_against(rod, patch, :wool)
    (:rod(patch), :cloth(:silk)) => contact.is_against(rod, patch, :silk)
    else => false
  }
}

// Wool gives a patch an electron, and silk takes one, until the patch is full.
fn rub_patch(edit ledger: Ledger, patch: Patch, cloth: Cloth) -> Hop? {
  spec before = (old ledger).at(:rod(patch))
  spec change = if cloth == :wool {
    -Int(before > -patch_capacity)
  } else {
    Int(before < patch_capacity)
  }

  claim ledger.at(:rod(patch)) == before + change
  claim ledger.at(:cloth(cloth)) == (old ledger).at(:cloth(cloth)) - change
  claim every site: Site {
    site == :rod(patch) or site == :cloth(cloth) or ledger.at(site) == (old ledger).at(site)
  }

  charge = ledger.at(:rod(patch))
  hop = match cloth {
    :wool if charge > -patch_capacity => Hop { from: :cloth(cloth), to: :rod(patch) }
    :silk if charge < patch_capacity => Hop { from: :rod(patch), to: :cloth(cloth) }
    else => return none
  }

  ledger.pass(hop)
  hop
}

// Gives one stroke to each patch that's against a cloth.
pub fn Rod.rub(self, edit ledger: Ledger) -> List<Hop> {
  claim accounts_for(result, old ledger, ledger)
  claim every site: Site {
    if site.conducts() { ledger.at(site) == (old ledger).at(site) }
  }

  claim every hop in result { is_rubbing(hop, self) }
  claim every patch: Patch { ledger.at(:rod(patch)) == stroked(old ledger, self, patch) }
  claim every patch: Patch {
    stage.cloth_at(@patch_position(patch)) is not none
      or ledger.at(:rod(patch)) == (old ledger).at(:rod(patch))
  }

  var hops = List<Hop>()
  for patch in 0..patch_count {
    invariant accounts_for(hops, old ledger, ledger)
    invariant every done in 0..patch { ledger.at(:rod(done)) == stroked(old ledger, self, done) }
    invariant every left in patch..patch_count {
      ledger.at(:rod(left)) == (old ledger).at(:rod(left))
    }

    proof cloth_at_finds_it(self, patch)
    cloth = stage.cloth_at(@patch_position(patch)) else continue
    if rub_patch(edit ledger, patch, cloth) is some(hop) { hops.push(hop) }
  }

  hops
}

proof fn cloth_at_finds_it(rod: Rod, patch: Patch) {
  spec found = stage.cloth_at(rod.patch_position(patch))
  claim (found == :wool) == contact.is_against(rod, patch, :wool)
  claim (found == :silk) == contact.is_against(rod, patch, :silk)
}
