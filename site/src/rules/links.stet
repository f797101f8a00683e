// Which of the pads and the frogs touch, so that charge can run between them.
import vectors { vec2 }
import ./contact
import ./coulomb
import ./field { Place }
import ./frog { Frog, end_radius }
import ./ledger { Hop }
import ./sites { End, Pad, Site, Spot, spot_count }
import ./stage

// Two places that conduct, and are joined.
pub type Link { pub readonly a: Place, pub readonly b: Place }
  claim @a.site.conducts() and @b.site.conducts()

// Every link within and between the pads and the frogs, wet or not. Only the links to the water
// itself are left out, since the pond has rules of its own.
pub fn links_above_water(frogs: [Frog]) -> List<Link> {
  claim are_real(result, frogs)
  claim join_all_spots(result)
  claim every frog in frogs { join_frog(result, frog) }

  var links = across_foil + frogs.flat_map(links_through)

  // The links within a pad, and those through a frog to a pad, each join things that touch.
  prove are_real(links, frogs) by {
    prove are_real(across_foil, frogs)
    prove every frog in frogs {
      every link: Link {
        if runs_through(link, frog) { contact.conductor_meets(link.a.site, link.b.site, frogs) }
      }
    }

    prove every link in links[across_foil.size..] {
      any frog in frogs { runs_through(link, frog) }
    }
  }

  for index, frog in frogs {
    invariant are_real(links, frogs) and join_all_spots(links)  // This saves a long search.

    for earlier in 0..index {
      invariant are_real(links, frogs) and join_all_spots(links)  // So does this.

      // Two frogs in the pond are joined by the water already, each where it stands.
      if is_wet(frog) and is_wet(frogs[earlier]) { continue }
      if link_between(frog, frogs[earlier]) is some(link) { links.push(link) }
    }
  }

  links
}

const across_foil = foil_links()

fn foil_links() -> List<Link> {
  claim join_all_spots(result)
  claim every link in result {
    link.a.site is :foil(pad, _) and link.b.site is :foil(other, _) and pad == other
  }

  var links = List<Link>()
  for pad in Pad.all {
    for right in 0..spot_count {
      for left in 0..right {
        links.push(Link { a: field.on_foil(pad, left), b: field.on_foil(pad, right) })
      }
    }
  }

  links
}

// The links along a frog, and from it to the pads.
fn links_through(frog: Frog) -> List<Link> {
  claim every link in result { runs_through(link, frog) }
  claim join_frog(result, frog)

  var links: List<Link> = [Link { a: field.on_frog(frog, :head), b: field.on_frog(frog, :tail) }]
  for pad in Pad.all {
    for end in End.all {
      spot = spot_touching(frog, end, pad) else continue
      links.push(Link { a: field.on_frog(frog, end), b: spot })
    }
  }

  links
}

// The spot of a pad that an end of a frog is joined to, by the frog's feet or by its own paper.
fn spot_touching(frog: Frog, end: End, pad: Pad) -> Place? {
  claim (result is not none) == contact.meets_foil(frog, end, pad)
  claim if result is some(place) { is_on(place, pad) }

  if frog.rests_on() is some(:pad(under)) and under == pad { return foil_at(pad, frog.feet.x) }
  position = frog.position(end)
  if stage.distance_to_pad(pad, position) <= end_radius { foil_at(pad, position.x) } else { none }
}

pub fn link_between(one: Frog, other: Frog) -> Link? {
  claim every end: End {
    every other_end: End {
      if (one.position(end) - other.position(other_end)).length() <= 40.0 { result is not none }
    }
  }

  claim if result is some(link) {
    link.a.site is :frog(name, end)
      and link.b.site is :frog(other_name, other_end)
      and (name, other_name) == (one.name, other.name)
      and (one.position(end) - other.position(other_end)).length() <= 40.0
  }

  for end in End.all {
    for other_end in End.all {
      link = Link { a: field.on_frog(one, end), b: field.on_frog(other, other_end) }
      if (link.a.position - link.b.position).length() <= 2.0 * end_radius { return link }
    }
  }

  none
}

pub fn sites_joined_to(frog: Frog, links: [Link]) -> List<Site> {
  claim result.has(:frog(frog.name, :head))

  var reached: List<Site> = [:frog(frog.name, :head)]
  loop {
    next =
      links.first_where(link => reached.has(link.a.site) != reached.has(link.b.site)) else break
    reached.extend([next.a.site, next.b.site])
  }

  reached
}

pub fn is_wet(frog: Frog) -> Bool {
  claim result == contact.stands_in_pond(frog)

  frog.rests_on() is some(:pond)
}

pub fn water_at(x: F64) -> Place {
  Place { site: :ground, position: vec2(x, stage.floor + end_radius) }
}

pub fn foil_at(pad: Pad, x: F64) -> Place { field.on_foil(pad, stage.nearest_spot(pad, x)) }

// Whether each link is between things that touch.
pub spec fn are_real(links: [Link], frogs: [Frog]) -> Bool {
  every link in links { contact.conductor_meets(link.a.site, link.b.site, frogs) }
}

// Whether every two spots of each pad are linked.
pub spec fn join_all_spots(links: [Link]) -> Bool {
  every pad: Pad {
    every right: Spot {
      every left in 0..right {
        any link in links {
          identical(link, Link { a: coulomb.spot_of(pad, left), b: coulomb.spot_of(pad, right) })
        }
      }
    }
  }
}

// Whether a frog's ends are linked to each other, and to each pad that they meet.
pub spec fn join_frog(links: [Link], frog: Frog) -> Bool {
  along = Link { a: coulomb.end_of(frog, :head), b: coulomb.end_of(frog, :tail) }
  (any link in links { identical(link, along) }) and every pad: Pad {
    every end: End {
      if contact.meets_foil(frog, end, pad) {
        any link in links {
          identical(link.a, coulomb.end_of(frog, end)) and is_on(link.b, pad)
        }
      }
    }
  }
}

// Whether a link is along a frog, or from it to a pad that it meets.
spec fn runs_through(link: Link, frog: Frog) -> Bool {
  link.a.site is :frog(name, end) and name == frog.name and match link.b.site {
    :frog(other, _) => other == name
    :foil(pad, _) => contact.meets_foil(frog, end, pad)
    else => false
  }
}

spec fn is_on(place: Place, pad: Pad) -> Bool {
  place.site is :foil(_, spot) and identical(place, coulomb.spot_of(pad, spot))
}

pub spec fn runs_along(hop: Hop, links: [Link]) -> Bool {
  any link in links {
    hop == Hop { from: link.a.site, to: link.b.site }
      or hop == Hop { from: link.b.site, to: link.a.site }
  }
}
