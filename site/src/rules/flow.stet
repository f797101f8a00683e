// How charge flows: freely through foil, paper and water, and off the rod only where it's touched.
import vectors { vec2 }
import ./contact
import ./coulomb
import ./field { Place }
import ./frog { Frog, end_radius }
import ./ledger { Hop, Ledger, accounts_for }
import ./rod { Rod, patch_width }
import ./sites { End, Pad, Patch, Site, Spot, patch_count, spot_count }
import ./stage

// The rod is slow to give up charge, so a frog hangs from it this long before any crosses.
const cling_seconds = 0.7

// A patch holds its last few units too tightly for paper or foil to take. Only water gets them off.
const tightly_held = 3

// Charge nearly always settles in far fewer rounds. If it hasn't, it goes on in the next tick.
const most_rounds = 40

// Two places that conduct, and are joined.
type Link { a: Place, b: Place }
  claim @a.site.conducts() and @b.site.conducts()

fn water_at(x: F64) -> Place {
  Place { site: :ground, position: vec2(x, stage.floor + end_radius) }
}

fn is_wet(frog: Frog) -> Bool {
  claim result == contact.stands_in_pond(frog)

  frog.rests_on() is some(:pond)
}

fn foil_at(pad: Pad, x: F64) -> Place { field.on_foil(pad, stage.nearest_spot(pad, x)) }

spec fn join_all_spots(links: [Link]) -> Bool {
  every pad: Pad {
    every right: Spot {
      every left in 0..right {
        any link in links {
          identical(link, Link { a: coulomb.spot_of(pad, left), b: coulomb.spot_of(pad, right) })
        }
      }
    }
  }
}

fn foil_links() -> List<Link> {
  claim join_all_spots(result)
  claim every link in result {
    link.a.site is :foil(pad, _) and link.b.site is :foil(other, _) and pad == other
  }

  var links = List<Link>()
  for pad in Pad.all {
    for right in 0..spot_count {
      for left in 0..right {
        links.push(Link { a: field.on_foil(pad, left), b: field.on_foil(pad, right) })
      }
    }
  }

  links
}

const across_foil = foil_links()

// The spot of a pad that an end of a frog is joined to, by the frog's feet or by its own paper.
fn spot_touching(frog: Frog, end: End, pad: Pad) -> Place? {
  claim (result is not none) == contact.meets_foil(frog, end, pad)
  claim if result is some(place) { is_on(place, pad) }

  if frog.rests_on() is some(:pad(under)) and under == pad { return foil_at(pad, frog.feet.x) }
  position = frog.position(end)
  if stage.distance_to_pad(pad, position) <= end_radius { foil_at(pad, position.x) } else { none }
}

// The links along a frog, and from it to the pads.
fn links_through(frog: Frog) -> List<Link> {
  claim every link in result { runs_through(link, frog) }
  claim join_frog(result, frog)

  var links: List<Link> = [Link { a: field.on_frog(frog, :head), b: field.on_frog(frog, :tail) }]
  for pad in Pad.all {
    for end in End.all {
      spot = spot_touching(frog, end, pad) else continue
      links.push(Link { a: field.on_frog(frog, end), b: spot })
    }
  }

  links
}

spec fn join_frog(links: [Link], frog: Frog) -> Bool {
  along = Link { a: coulomb.end_of(frog, :head), b: coulomb.end_of(frog, :tail) }
  (any link in links { identical(link, along) }) and every pad: Pad {
    every end: End {
      if contact.meets_foil(frog, end, pad) {
        any link in links {
          identical(link.a, coulomb.end_of(frog, end)) and is_on(link.b, pad)
        }
      }
    }
  }
}

spec fn is_on(place: Place, pad: Pad) -> Bool {
  place.site is :foil(_, spot) and identical(place, coulomb.spot_of(pad, spot))
}

spec fn runs_through(link: Link, frog: Frog) -> Bool {
  link.a.site is :frog(name, end) and name == frog.name and match link.b.site {
    :frog(other, _) => other == name
    :foil(pad, _) => contact.meets_foil(frog, end, pad)
    else => false
  }
}

fn link_between(one: Frog, other: Frog) -> Link? {
  claim every end: End {
    every other_end: End {
      if (one.position(end) - other.position(other_end)).length() <= 40.0 { result is not none }
    }
  }

  claim if result is some(link) {
    link.a.site is :frog(name, end)
      and link.b.site is :frog(other_name, other_end)
      and (name, other_name) == (one.name, other.name)
      and (one.position(end) - other.position(other_end)).length() <= 40.0
  }

  for end in End.all {
    for other_end in End.all {
      link = Link { a: field.on_frog(one, end), b: field.on_frog(other, other_end) }
      if (link.a.position - link.b.position).length() <= 2.0 * end_radius { return link }
    }
  }

  none
}

spec fn are_real(links: [Link], frogs: [Frog]) -> Bool {
  every link in links { contact.conductor_meets(link.a.site, link.b.site, frogs) }
}

// Every link within and between the pads and the frogs, wet or not. Only the links to the water
// itself are left out, since the pond has rules of its own.
fn links_above_water(frogs: [Frog]) -> List<Link> {
  claim are_real(result, frogs)
  claim join_all_spots(result)
  claim every frog in frogs { join_frog(result, frog) }

  var links = across_foil + frogs.flat_map(links_through)

  // The links within a pad, and those through a frog to a pad, each join things that touch.
  prove are_real(links, frogs) by {
    prove are_real(across_foil, frogs)
    prove every frog in frogs {
      every link: Link {
        if runs_through(link, frog) { contact.conductor_meets(link.a.site, link.b.site, frogs) }
      }
    }

    prove every link in links[across_foil.size..] {
      any frog in frogs { runs_through(link, frog) }
    }
  }

  for index, frog in frogs {
    invariant are_real(links, frogs) and join_all_spots(links)  // This saves a long search.

    for earlier in 0..index {
      invariant are_real(links, frogs) and join_all_spots(links)  // So does this.

      // Two frogs in the pond are joined by the water already, each where it stands.
      if is_wet(frog) and is_wet(frogs[earlier]) { continue }
      if link_between(frog, frogs[earlier]) is some(link) { links.push(link) }
    }
  }

  links
}

// The rod's potential varies along the pond, so wet frogs that a pad or a dry frog joins all meet
// the water at one spot. Otherwise electrons could circle through them for ever. It's under the
// furthest from the rod, which nearer water would give the rod's sign.
fn water_for(frog: Frog, rod: Rod, frogs: [Frog], links: [Link]) -> Place {
  claim result.site is :ground

  joined = sites_joined_to(frog, links)
  company = frogs.filter(other => is_wet(other) and joined.has(:frog(other.name, :head)))
  furthest = company.max_by(other => rod.gap_to(other.feet)) else panic("it's joined to itself")
  water_at(furthest.feet.x)
}

fn sites_joined_to(frog: Frog, links: [Link]) -> List<Site> {
  claim result.has(:frog(frog.name, :head))

  var reached: List<Site> = [:frog(frog.name, :head)]
  loop {
    next =
      links.first_where(link => reached.has(link.a.site) != reached.has(link.b.site)) else break
    reached.extend([next.a.site, next.b.site])
  }

  reached
}

fn grounded_sites(frogs: [Frog], links: [Link]) -> List<Site> {
  claim every frog in frogs {
    if contact.stands_in_pond(frog) { result.has(:frog(frog.name, :head)) }
  }

  frogs.filter(is_wet).flat_map(wet => sites_joined_to(wet, links))
}

// The conductor that a patch is touching, if there is one.
pub fn touching(rod: Rod, patch: Patch, frogs: [Frog]) -> Place? {
  claim if result is some(other) {
    other.site.conducts() and contact.is_touched(rod, patch, frogs)
  }

  claim (result is not none) == is_drawn_on(rod, patch, frogs)
  claim if result is some(other) { contact.patch_meets(rod, patch, other.site, frogs) }

  x = rod.patch_position(patch).x
  match rod.rests_on(patch) {
    some(:pond) => return water_at(x)
    some(:pad(pad)) => return foil_at(pad, x)
    some(:bank) | none => {}
  }

  for frog in frogs {
    if frog.stance is :clinging(grip) and grip.seconds < cling_seconds { continue }
    end = frog.end_touching(rod) else continue
    place = field.on_frog(frog, end)
    if (place.position.x - x).abs() <= patch_width / 2.0 + end_radius {
      prove contact.meets_paper(rod, patch, frog.position(end))
      return place
    }
  }

  none
}

// The hop that an electron would make between two places, if it would make one.
fn downhill(a: Place, b: Place, places: [Place], ledger: Ledger) -> Hop? {
  match field.flow_between(a, b, places, ledger) {
    :forward => Hop { from: a.site, to: b.site }
    :backward => Hop { from: b.site, to: a.site }
    :still => none
  }
}

spec fn runs_along(hop: Hop, links: [Link]) -> Bool {
  any link in links {
    hop == Hop { from: link.a.site, to: link.b.site }
      or hop == Hop { from: link.b.site, to: link.a.site }
  }
}

// Lets one electron cross each link that it would run down.
fn conduct(edit ledger: Ledger, links: [Link], places: [Place]) -> List<Hop> {
  claim if result.is_empty() and join_all_spots(links) { coulomb.foil_is_level(places, ledger) }
  claim every frog: Frog {
    if result.is_empty() and join_frog(links, frog) { coulomb.frog_is_level(frog, places, ledger) }
  }

  claim accounts_for(result, old ledger, ledger)
  claim every hop in result { runs_along(hop, links) }
  claim every patch: Patch { ledger.at(:rod(patch)) == (old ledger).at(:rod(patch)) }

  var hops = List<Hop>()
  for at, link in links {
    invariant if hops.is_empty() {
      every done in links[..at] {
        if done.a.site is :foil(_, _) | :frog(_, _) and done.b.site is :foil(_, _) | :frog(_, _) {
          coulomb.are_level(done.a, done.b, places, ledger)
        }
      }
    }

    hop = downhill(link.a, link.b, places, ledger) else continue
    ledger.pass(hop)
    hops.push(hop)
  }

  hops
}

// Moves one electron, and then lets charge spread above the water.
fn cross(edit ledger: Ledger, hop: Hop, links: [Link], places: [Place]) -> List<Hop> {
  claim accounts_for(result, old ledger, ledger)
  claim not result.is_empty()
  claim every made in result { made == hop or runs_along(made, links) }
  claim every patch: Patch {
    hop.from is :rod(_)
      or hop.to is :rod(_)
      or ledger.at(:rod(patch)) == (old ledger).at(:rod(patch))
  }

  ledger.pass(hop)
  var hops: List<Hop> = [hop]
  for _ in 0..most_rounds {
    round = conduct(edit ledger, links, places)
    if round.is_empty() { break }
    hops.append(round)
  }

  hops
}

// Whether a frog in the pond has the rod's sign, though no pad or frog outweighs the rod there. One
// that's joined to the pond doesn't count, since its charge isn't its own.
fn must_drain(frog: Frog, rod: Rod, frogs: [Frog], links: [Link], ledger: Ledger) -> Bool {
  claim if contact.stands_in_pond(frog) and coulomb.takes_after_rod(frog, rod, frogs, ledger) {
    result
  }

  if not is_wet(frog) or ledger.on_frog(frog.name).sign() * ledger.on_rod().sign() != 1 {
    return false
  }

  grounded = grounded_sites(frogs, links)
  rival_pads = Pad.all.filter(pad => not grounded.has(:foil(pad, 0)))
  rival_frogs = frogs.filter(other => not grounded.has(:frog(other.name, :head)))
  field.rod_prevails(frog, rod, [], ledger)
    and rival_pads.all(pad => field.rod_prevails(frog, rod, field.spots_of(pad), ledger))
    and rival_frogs.all(other => field.rod_prevails(frog, rod, field.ends_of(other), ledger))
}

// Lets one electron cross between the pond and each end of a frog in it.
//
// The pond's potential is only a stand-in, which can be wrong for a frog that's shielded from the
// rod. So whatever the voltage, the pond drains a frog that has the rod's sign. It also refuses a
// trade that would leave any frog with that sign, since the two would undo each other for ever.
fn trade_with_pond(
  edit ledger: Ledger,
  rod: Rod,
  frogs: [Frog],
  links: [Link],
  places: [Place],
) -> List<Hop> {
  claim accounts_for(result, old ledger, ledger)
  claim if are_real(links, frogs) { contact.jump_no_gap(result, rod, frogs) }
  claim every patch: Patch { ledger.at(:rod(patch)) == (old ledger).at(:rod(patch)) }
  claim if result.is_empty() {
    identical(ledger, old ledger) and coulomb.pond_opposes_rod(rod, frogs, ledger)
  }

  var hops = List<Hop>()
  for frog in frogs {
    invariant if hops.is_empty() { identical(ledger, old ledger) }

    if not is_wet(frog) { continue }
    water = water_for(frog, rod, frogs, links)
    for index, end in End.all {
      invariant if hops.is_empty() and index > 0 {
        not coulomb.takes_after_rod(frog, rod, frogs, old ledger)
      }

      paper = field.on_frog(frog, end)
      if must_drain(frog, rod, frogs, links, ledger) {
        hop = toward_zero(paper.site, water.site, ledger.on_frog(frog.name))
        hops.append(cross(edit ledger, hop, links, places))
      } else if downhill(paper, water, places, ledger) is some(hop) {
        var trial = copy ledger
        moved = cross(edit trial, hop, links, places)
        if frogs.any(other => must_drain(other, rod, frogs, links, trial)) { continue }
        ledger = trial
        hops.append(moved)
      }
    }
  }

  hops
}

// The hop that passes one unit of a charge from the site that holds it to another.
fn toward_zero(holder: Site, taker: Site, charge: Int) -> Hop {
  if charge < 0 { Hop { from: holder, to: taker } } else { Hop { from: taker, to: holder } }
}

// Lets each patch that's touched give up one unit. A patch never picks charge up this way.
fn discharge(edit ledger: Ledger, rod: Rod, frogs: [Frog], places: [Place]) -> List<Hop> {
  claim accounts_for(result, old ledger, ledger)
  claim contact.jump_no_gap(result, rod, frogs)
  claim every patch: Patch {
    only_drains((old ledger).at(:rod(patch)), ledger.at(:rod(patch)), rod, patch, frogs)
  }

  var hops = List<Hop>()
  for patch in 0..patch_count {
    invariant accounts_for(hops, old ledger, ledger)
    invariant every each: Patch {
      only_drains((old ledger).at(:rod(each)), ledger.at(:rod(each)), rod, each, frogs)
    }

    charge = ledger.at(:rod(patch))
    if charge == 0 { continue }
    other = touching(rod, patch, frogs) else continue
    place = field.on_rod(rod, patch)
    hop = toward_zero(place.site, other.site, charge)
    is_loose = charge.abs() > tightly_held
    if other.site is :ground or (is_loose and downhill(place, other, places, ledger) == hop) {
      ledger.pass(hop)
      hops.push(hop)
    }
  }

  hops
}

// A patch's charge changes only while something is drawing on it, and only toward zero. It keeps
// its last three units unless it's in the pond.
pub spec fn only_drains(was: Int, now: Int, rod: Rod, patch: Patch, frogs: [Frog]) -> Bool {
  kept = if contact.is_in_pond(rod, patch) { 0 } else { 3 }
  now == was or (is_drawn_on(rod, patch, frogs) and (kept <= now < was or was < now <= -kept))
}

// The pond and the pads draw on any patch that they touch, but a frog doesn't always.
pub spec fn is_drawn_on(rod: Rod, patch: Patch, frogs: [Frog]) -> Bool {
  claim if result { contact.is_touched(rod, patch, frogs) }

  contact.is_in_pond(rod, patch)
    or (any pad: Pad { contact.lies_on(rod, patch, pad) })
    or (any frog in frogs { draws_from(frog, rod, patch) })
}

// A frog takes charge by its nearer end, and not in its first 0.7 seconds of clinging.
spec fn draws_from(frog: Frog, rod: Rod, patch: Patch) -> Bool {
  if frog.stance is :clinging(grip) and grip.seconds < 0.7 { return false }
  frog.end_touching(rod) is some(end) and contact.meets_paper(rod, patch, frog.position(end))
}

// Moves electrons until none would move, and returns their hops.
pub fn settle(edit ledger: Ledger, rod: Rod, frogs: [Frog]) -> List<Hop> {
  claim result.size >= 40 or coulomb.foil_is_level(coulomb.sources(rod, frogs), ledger)
  claim result.size >= 40 or every frog in frogs {
    coulomb.frog_is_level(frog, coulomb.sources(rod, frogs), ledger)
  }

  claim result.size >= 40 or coulomb.pond_opposes_rod(rod, frogs, ledger)
  claim accounts_for(result, old ledger, ledger)
  claim contact.jump_no_gap(result, rod, frogs)
  claim every patch: Patch {
    only_drains((old ledger).at(:rod(patch)), ledger.at(:rod(patch)), rod, patch, frogs)
  }

  places = field.all_places(rod, frogs)
  links = links_above_water(frogs)
  var hops = List<Hop>()
  for rounds_done in 0..most_rounds {
    invariant hops.size >= rounds_done

    var round = discharge(edit ledger, rod, frogs, places)
    round.append(conduct(edit ledger, links, places))
    round.append(trade_with_pond(edit ledger, rod, frogs, links, places))
    if round.is_empty() { break }
    hops.append(round)
  }

  hops
}
