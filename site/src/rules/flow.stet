// How charge flows in a tick: off the rod (drain.stet), through whatever foil and paper are joined
// (links.stet and spread.stet), and in and out of the water (pond.stet).
import ./contact
import ./coulomb
import ./drain { discharge, only_drains }
import ./field
import ./frog { Frog }
import ./ledger { Hop, Ledger, accounts_for }
import ./links { links_above_water }
import ./pond { trade_with_pond }
import ./rod { Rod }
import ./sites { Patch }
import ./spread { conduct, most_rounds }

// Moves electrons until none would move, and returns their hops.
pub fn settle(edit ledger: Ledger, rod: Rod, frogs: [Frog]) -> List<Hop> {
  claim result.size >= 40 or coulomb.foil_is_level(coulomb.sources(rod, frogs), ledger)
  claim result.size >= 40 or every frog in frogs {
    coulomb.frog_is_level(frog, coulomb.sources(rod, frogs), ledger)
  }

  claim result.size >= 40 or coulomb.pond_opposes_rod(rod, frogs, ledger)
  claim accounts_for(result, old ledger, ledger)
  claim contact.jump_no_gap(result, rod, frogs)
  claim every patch: Patch {
    only_drains((old ledger).at(:rod(patch)), ledger.at(:rod(patch)), rod, patch, frogs)
  }

  places = field.all_places(rod, frogs)
  links = links_above_water(frogs)
  var hops = List<Hop>()
  for rounds_done in 0..most_rounds {
    invariant hops.size >= rounds_done

    var round = discharge(edit ledger, rod, frogs, places)
    round.append(conduct(edit ledger, links, places))
    round.append(trade_with_pond(edit ledger, rod, frogs, links, places))
    if round.is_empty() { break }
    hops.append(round)
  }

  hops
}
