import ./ledger { Hop, Ledger }
import ./sites { Pad, Site, patch_count, spot_count }

// Adds charge to a site, at the ground's expense.
pub fn give(edit ledger: Ledger, site: Site, units: Int) {
  for _ in 0..units { ledger.pass(Hop { from: site, to: :ground }) }
  for _ in units..0 { ledger.pass(Hop { from: :ground, to: site }) }
}

pub fn with_each_patch_at(units: Int) -> Ledger {
  var ledger = Ledger()
  for patch in 0..patch_count { give(edit ledger, :rod(patch), units) }
  ledger
}

pub fn patches(ledger: Ledger) -> List<Int> {
  List.filled_by(patch_count, patch => ledger.at(:rod(patch)))
}

pub fn spots(ledger: Ledger, pad: Pad) -> List<Int> {
  List.filled_by(spot_count, spot => ledger.at(:foil(pad, spot)))
}
