// The record of where all the charge is. Only this file can write to it, and the only change that
// it offers is to pass one electron from one site to another.
import ./sites { Cloth, Name, Pad, Site, patch_count, spot_count }

const first_cloth = 1
const first_patch = first_cloth + 2
const first_spot = first_patch + patch_count
const first_end = first_spot + Pad.all.size * spot_count
const slot_count = first_end + Name.all.size * 2

pub type Ledger { units: List<Int> }
  claim @units.size == slot_count
  // The total across all objects and the ground is always zero.
  claim @units.sum() == 0

pub fn Ledger.new() -> Ledger {
  claim every site: Site { result.at(site) == 0 }

  Ledger { units: List.filled(slot_count, 0) }
}

fn slot(site: Site) -> Int {
  match site {
    :ground => 0
    :cloth(cloth) => first_cloth + Int(cloth)
    :rod(patch) => first_patch + patch
    :foil(pad, spot) => first_spot + Int(pad) * spot_count + spot
    :frog(name, end) => first_end + Int(name) * 2 + Int(end)
  }
}

pub fn Ledger.at(self, site: Site) -> Int { @units[slot(site)] }

// One electron's move. The site that it leaves gets one unit more positive.
pub data Hop { from: Site, to: Site }

// Whether a hop is between the rod and a frog, a pad or the pond. That drains the rod whichever way
// the electron goes, since a positive patch loses its charge by taking one.
pub fn Hop.drains_rod(self) -> Bool {
  (@from is :rod(_) and @to.conducts()) or (@to is :rod(_) and @from.conducts())
}

// The hop that passes one unit of a charge from the site that holds it to another.
pub fn toward_zero(holder: Site, taker: Site, charge: Int) -> Hop {
  if charge < 0 { Hop { from: holder, to: taker } } else { Hop { from: taker, to: holder } }
}

pub fn Ledger.pass(edit self, hop: Hop) {
  claim every site: Site {
    @at(site) == (old self).at(site) + Int(site == hop.from) - Int(site == hop.to)
  }

  @units[slot(hop.from)] += 1
  @units[slot(hop.to)] -= 1
}

pub fn Ledger.has_charged_cloth(self) -> Bool { @at(:cloth(:wool)) != 0 or @at(:cloth(:silk)) != 0 }

// Trades electrons between a cloth and the ground, until the cloth has no charge.
pub fn Ledger.ground_cloth(edit self, cloth: Cloth) {
  claim @at(:cloth(cloth)) == 0
  claim @at(:ground) == (old self).at(:ground) + (old self).at(:cloth(cloth))
  claim every site: Site {
    site == :ground or site == :cloth(cloth) or @at(site) == (old self).at(site)
  }

  while @at(:cloth(cloth)) > 0 { @pass(Hop { from: :ground, to: :cloth(cloth) }) }
  while @at(:cloth(cloth)) < 0 { @pass(Hop { from: :cloth(cloth), to: :ground }) }
}

// Whether these hops are all that has happened between two ledgers.
pub spec fn accounts_for(hops: [Hop], before: Ledger, after: Ledger) -> Bool {
  every site: Site { after.at(site) == before.at(site) + gain(hops, site) }
}

pub spec fn gain(hops: [Hop], site: Site) -> Int {
  hops.sum(hop => Int(site == hop.from) - Int(site == hop.to))
}

pub fn Ledger.on_rod(self) -> Int {
  claim result
    == @at(:rod(0))
      + @at(:rod(1))
      + @at(:rod(2))
      + @at(:rod(3))
      + @at(:rod(4))
      + @at(:rod(5))
      + @at(:rod(6))
      + @at(:rod(7))

  @units[first_patch..first_spot].sum()
}

pub fn Ledger.on_pad(self, pad: Pad) -> Int {
  claim result
    == @at(:foil(pad, 0))
      + @at(:foil(pad, 1))
      + @at(:foil(pad, 2))
      + @at(:foil(pad, 3))
      + @at(:foil(pad, 4))

  first = slot(:foil(pad, 0))
  @units[first..first + spot_count].sum()
}

spec fn Ledger.on_ends(self, name: Name) -> Int {
  @at(:frog(name, :head)) + @at(:frog(name, :tail))
}

pub fn Ledger.on_frog(self, name: Name) -> Int {
  claim result == @on_ends(name)

  @at(:frog(name, :head)) + @at(:frog(name, :tail))
}

// The totals that the class is shown.
pub data Tally { wool: Int, silk: Int, rod: Int, frogs: Int, pads: Int, ground: Int }

pub fn Tally.total(self) -> Int { @wool + @silk + @rod + @frogs + @pads + @ground }

pub fn Ledger.tally(self) -> Tally {
  claim result.wool + result.silk + result.rod + result.frogs + result.pads + result.ground == 0
  claim result.total() == 0

  // Each total counts its own sites.
  claim result.wool == @at(:cloth(:wool)) and result.silk == @at(:cloth(:silk))
  claim result.rod == @on_rod() and result.ground == @at(:ground)
  claim result.pads == @on_pad(:low) + @on_pad(:high)
  claim result.frogs == @on_ends(:bruno) + @on_ends(:pip) + @on_ends(:moss) + @on_ends(:lily)

  Tally {
    wool: @at(:cloth(:wool)),
    silk: @at(:cloth(:silk)),
    rod: @on_rod(),
    frogs: @units[first_end..].sum(),
    pads: @units[first_spot..first_end].sum(),
    ground: @at(:ground),
  }
}
