// How charge spreads through foil and paper, an electron at a time.
import ./coulomb
import ./field { Place }
import ./frog { Frog }
import ./ledger { Hop, Ledger, accounts_for }
import ./links { Link, join_all_spots, join_frog, runs_along }
import ./sites { Patch }

// Charge nearly always settles in far fewer rounds. If it hasn't, it goes on in the next tick.
pub const most_rounds = 40

// Lets one electron cross each link that it would run down.
pub fn conduct(edit ledger: Ledger, links: [Link], places: [Place]) -> List<Hop> {
  claim if result.is_empty() and join_all_spots(links) { coulomb.foil_is_level(places, ledger) }
  claim every frog: Frog {
    if result.is_empty() and join_frog(links, frog) { coulomb.frog_is_level(frog, places, ledger) }
  }

  claim accounts_for(result, old ledger, ledger)
  claim every hop in result { runs_along(hop, links) }
  claim every patch: Patch { ledger.at(:rod(patch)) == (old ledger).at(:rod(patch)) }

  var hops = List<Hop>()
  for at, link in links {
    invariant if hops.is_empty() {
      every done in links[..at] {
        if done.a.site is :foil(_, _) | :frog(_, _) and done.b.site is :foil(_, _) | :frog(_, _) {
          coulomb.are_level(done.a, done.b, places, ledger)
        }
      }
    }

    hop = downhill(link.a, link.b, places, ledger) else continue
    ledger.pass(hop)
    hops.push(hop)
  }

  hops
}

// The hop that an electron would make between two places, if it would make one.
pub fn downhill(a: Place, b: Place, places: [Place], ledger: Ledger) -> Hop? {
  match field.flow_between(a, b, places, ledger) {
    :forward => Hop { from: a.site, to: b.site }
    :backward => Hop { from: b.site, to: a.site }
    :still => none
  }
}
