// How the pond trades charge with the frogs in it, and keeps the rod's sign off them.
import ./contact
import ./coulomb
import ./field { Place }
import ./frog { Frog }
import ./ledger { Hop, Ledger, accounts_for, toward_zero }
import ./links { Link, are_real, is_wet, runs_along, sites_joined_to, water_at }
import ./rod { Rod }
import ./sites { End, Pad, Patch, Site }
import ./spread { conduct, downhill, most_rounds }

// Lets one electron cross between the pond and each end of a frog in it.
//
// The pond's potential is only a stand-in, which can be wrong for a frog that's shielded from the
// rod. So whatever the voltage, the pond drains a frog that has the rod's sign. It also refuses a
// trade that would leave any frog with that sign, since the two would undo each other for ever.
pub fn trade_with_pond(
  edit ledger: Ledger,
  rod: Rod,
  frogs: [Frog],
  links: [Link],
  places: [Place],
) -> List<Hop> {
  claim accounts_for(result, old ledger, ledger)
  claim if are_real(links, frogs) { contact.jump_no_gap(result, rod, frogs) }
  claim every patch: Patch { ledger.at(:rod(patch)) == (old ledger).at(:rod(patch)) }
  claim if result.is_empty() {
    identical(ledger, old ledger) and coulomb.pond_opposes_rod(rod, frogs, ledger)
  }

  var hops = List<Hop>()
  for frog in frogs {
    invariant if hops.is_empty() { identical(ledger, old ledger) }

    if not is_wet(frog) { continue }
    water = water_for(frog, rod, frogs, links)
    for index, end in End.all {
      invariant if hops.is_empty() and index > 0 {
        not coulomb.takes_after_rod(frog, rod, frogs, old ledger)
      }

      paper = field.on_frog(frog, end)
      if must_drain(frog, rod, frogs, links, ledger) {
        hop = toward_zero(paper.site, water.site, ledger.on_frog(frog.name))
        hops.append(cross(edit ledger, hop, links, places))
      } else if downhill(paper, water, places, ledger) is some(hop) {
        var trial = copy ledger
        moved = cross(edit trial, hop, links, places)
        if frogs.any(other => must_drain(other, rod, frogs, links, trial)) { continue }
        ledger = trial
        hops.append(moved)
      }
    }
  }

  hops
}

// The rod's potential varies along the pond, so wet frogs that a pad or a dry frog joins all meet
// the water at one spot. Otherwise electrons could circle through them for ever. It's under the
// furthest from the rod, which nearer water would give the rod's sign.
fn water_for(frog: Frog, rod: Rod, frogs: [Frog], links: [Link]) -> Place {
  claim result.site is :ground

  joined = sites_joined_to(frog, links)
  company = frogs.filter(other => is_wet(other) and joined.has(:frog(other.name, :head)))
  furthest = company.max_by(other => rod.gap_to(other.feet)) else panic("it's joined to itself")
  water_at(furthest.feet.x)
}

// Whether a frog in the pond has the rod's sign, though no pad or frog outweighs the rod there. One
// that's joined to the pond doesn't count, since its charge isn't its own.
fn must_drain(frog: Frog, rod: Rod, frogs: [Frog], links: [Link], ledger: Ledger) -> Bool {
  claim if contact.stands_in_pond(frog) and coulomb.takes_after_rod(frog, rod, frogs, ledger) {
    result
  }

  if not is_wet(frog) or ledger.on_frog(frog.name).sign() * ledger.on_rod().sign() != 1 {
    return false
  }

  grounded = grounded_sites(frogs, links)
  rival_pads = Pad.all.filter(pad => not grounded.has(:foil(pad, 0)))
  rival_frogs = frogs.filter(other => not grounded.has(:frog(other.name, :head)))
  field.rod_prevails(frog, rod, [], ledger)
    and rival_pads.all(pad => field.rod_prevails(frog, rod, field.spots_of(pad), ledger))
    and rival_frogs.all(other => field.rod_prevails(frog, rod, field.ends_of(other), ledger))
}

fn grounded_sites(frogs: [Frog], links: [Link]) -> List<Site> {
  claim every frog in frogs {
    if contact.stands_in_pond(frog) { result.has(:frog(frog.name, :head)) }
  }

  frogs.filter(is_wet).flat_map(wet => sites_joined_to(wet, links))
}

// Moves one electron, and then lets charge spread above the water.
fn cross(edit ledger: Ledger, hop: Hop, links: [Link], places: [Place]) -> List<Hop> {
  claim accounts_for(result, old ledger, ledger)
  claim not result.is_empty()
  claim every made in result { made == hop or runs_along(made, links) }
  claim every patch: Patch {
    hop.from is :rod(_)
      or hop.to is :rod(_)
      or ledger.at(:rod(patch)) == (old ledger).at(:rod(patch))
  }

  ledger.pass(hop)
  var hops: List<Hop> = [hop]
  for _ in 0..most_rounds {
    round = conduct(edit ledger, links, places)
    if round.is_empty() { break }
    hops.append(round)
  }

  hops
}
