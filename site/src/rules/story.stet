// The running commentary, which notices what a class should be told about each tick.
import ./coulomb
import ./frog { Frog }
import ./ledger { Hop, Ledger }
import ./reasons
import ./sites { Cloth, End, Name, Pad, Site }
import ./takeoffs { Takeoffs, noticed_height }
import ./world { Tick, World }

const most_lines = 6

// An event takes the place of a line on the same matter, if that's among this many of the latest.
const recent_lines = 3

pub type Event =
  | rubbed(Cloth)
  | rod_on_foil
  | rod_in_pond
  | reared(Name, End)
  | leapt(Name)
  | pushed_off(Name, Pad)
  | clung(Name)
  | shared(name: Name, electrons_gained: Int)
  | thrown(Name)
  | dropped(Name)
  | bumped(Name, Name)
  | traded_with_foil(Name)
  | gave_to_ground(Name)
  | took_from_ground(Name)
  | freshened(electrons_gained: Int)

pub fn Event.text(self) -> Text {
  match self {
    :rubbed(:wool) => "The wool gives electrons to the patches that it rubs, so they turn negative."
    :rubbed(:silk) =>
      "The silk takes electrons from the patches that it rubs, so they turn positive."
    :rod_on_foil => "The rod touches a pad, and charge spreads across the foil."
    :rod_in_pond => "The pond drains the patches that touch it."
    :reared(name, end) => "{name.label} rears up, pulled by the charge in its {end.name}."
    :leapt(name) => "{name.label} leaps! The pull beats its weight of {name.weight}."
    :pushed_off(name, _) => "{name.label} is pushed off the foil! Like charges repel."
    :clung(name) => "{name.label} clings to the rod."
    :shared(name, gained) if gained > 0 =>
      "{name.label} takes {gained.with_noun("electron", "electrons")} from the rod."
    :shared(name, gained) =>
      "{name.label} gives {gained.abs().with_noun("electron", "electrons")} to the rod."
    :thrown(name) => "{name.label} shoots away! Like charges repel."
    :dropped(name) => "{name.label} slips off the rod."
    :bumped(one, other) => "{one.label} and {other.label} touch, and share charge."
    :traded_with_foil(name) => "Electrons cross between {name.label} and the foil."
    :gave_to_ground(name) => "Electrons run from {name.label} into the ground."
    :took_from_ground(name) => "Electrons run from the ground into {name.label}."
    :freshened(0) => "Both cloths are fresh again. Their charges cancel out."
    :freshened(gained) if gained > 0 => "Both cloths are fresh again. The ground gives them {gained.with_noun("electron", "electrons")}."
    :freshened(gained) => "Both cloths are fresh again. The ground takes {gained.abs().with_noun("electron", "electrons")} from them."
  }
}

pub data Line { key number: Int, event: Event }

// The newest line is first. `has_leap_or_cling` stays set once either has been told of.
pub data Story {
  lines: List<Line> = [],
  has_leap_or_cling: Bool = false,
  takeoffs: Takeoffs = Takeoffs(),
}

// Returns what it had to tell, including any repeat of its newest line.
pub fn Story.observe(edit self, before: [Frog], world: World, tick: Tick) -> ignorable List<Event> {
  events = events_in(before, world, tick, edit @takeoffs)
  for event in events { @tell(event) }
  events
}

pub fn Story.tell(edit self, event: Event) {
  // A count that follows its like adds to it.
  if event is :shared(name, gained)
      and @lines.first()?.event is some(:shared(last, earlier))
      and last == name
      and earlier.sign() == gained.sign() {
    @lines[0].event = :shared(name, earlier + gained)
    return
  }

  number = (@lines.first()?.number else 0) + 1
  if can_be_repeat(event) {
    if @lines.first()?.event == event { return }
    @drop_recent_line_like(event)
  }

  @lines.insert(0, Line { number, event })
  @lines.truncate(most_lines)
  if event is :leapt(_) | :clung(_) { @has_leap_or_cling = true }
}

// Each count is of other electrons, and each takeoff and each pair of fresh cloths is a new one.
fn can_be_repeat(event: Event) -> Bool {
  event is not :shared(_, _) | :pushed_off(_, _) | :freshened(_)
}

// A line from before a throw or a push stays, since it may tell how the frog got its charge.
fn Story.drop_recent_line_like(edit self, event: Event) {
  if @lines.find_where(line => matter(line.event) == matter(event)) is some(index)
      and index < recent_lines
      and not @lines[..index].any(line => line.event is :thrown(_) | :pushed_off(_, _)) {
    _ = @lines.remove(index)
  }
}

// Electrons slosh in and out of a grounded frog as the rod moves, and only the latest way is news.
fn matter(event: Event) -> Event {
  if event is :took_from_ground(name) { :gave_to_ground(name) } else { event }
}

// Reasons come from `world`, the stage after the tick, since that's what the marks and cards show.
// A frog's coming off the rod or a pad is told last, after any charge that has just reached it.
pub fn events_in(before: [Frog], world: World, tick: Tick, edit takeoffs: Takeoffs) -> List<Event> {
  claim every event in result { is_borne_out(event, world) }

  var events = List<Event>(), partings = List<Event>()
  for index, frog in world.frogs {
    invariant every event in partings { is_borne_out(event, world) }

    takeoffs.observe(before[index])
    match movement(before[index], frog, world, takeoffs) {
      some(:pushed_off(name, pad)) => {
        takeoffs.note_push(name, pad)
        partings.push(:pushed_off(name, pad))
      }
      some(event) => {
        if event is :leapt(name) { takeoffs.note_leap(name) }
        events.push(event)
      }
      none => {}
    }

    if before[index].stance is :clinging(_) and frog.stance is :flying {
      partings.push(parting(frog, world))
    }

    from_rod = electrons_gained(frog.name, tick.hops, site => site is :rod(_))
    if from_rod != 0 { events.push(:shared(frog.name, from_rod)) }
    from_ground = electrons_gained(frog.name, tick.hops, site => site is :ground)
    if from_ground > 0 { events.push(:took_from_ground(frog.name)) }
    if from_ground < 0 { events.push(:gave_to_ground(frog.name)) }
  }

  events + tick.hops.filter_map(hop => crossing(hop, world.ledger)) + partings
}

// Whether the charges on the stage bear out the reason that an event gives for a frog's movement.
spec fn is_borne_out(event: Event, world: World) -> Bool {
  if event is :leapt(_) | :reared(_, _) | :thrown(_) | :pushed_off(_, _) {
    any frog in world.frogs { is_true_of(event, frog, world) }
  }
}

spec fn is_true_of(event: Event, frog: Frog, world: World) -> Bool {
  pull = coulomb.pull_on(frog, coulomb.sources(world.rod, world.frogs), world.ledger)
  away = -(world.rod.nearest_to(frog.center()) - frog.center())
  is_repelled = pull.total().dot(away) > 0.0 and pull.from_rod.dot(away) > 0.0
  match event {
    :leapt(name) => name == frog.name and pull.lift() > frog.weight() and not is_repelled
    :reared(name, end) => name == frog.name
      and -pull.on(end).y > frog.weight() / 2.0
      and pull.lift() >= 0.0
      and not is_repelled
    :thrown(name) => name == frog.name and is_repelled and reasons.shares_a_sign(world, name)
    :pushed_off(name, pad) => name == frog.name and reasons.is_pushed_off(world, frog, pad)
    else => true
  }
}

// Charge can overshoot and come back within a tick, so only the balance is worth telling.
fn electrons_gained(name: Name, hops: [Hop], is_source: fn(Site) -> Bool) -> Int {
  hops.count(hop => is_source(hop.from) and hop.to is :frog(taker, _) and taker == name)
    - hops.count(hop => is_source(hop.to) and hop.from is :frog(giver, _) and giver == name)
}

fn movement(before: Frog, after: Frog, world: World, takeoffs: Takeoffs) -> Event? {
  claim if result is some(event) { is_true_of(event, after, world) }

  match (before.stance, after.stance) {
    (:flying, :clinging(_)) => :clung(after.name)
    (:flying, :flying) => rising(before, after, world, takeoffs)
    (:sitting(_), :sitting(_)) if after.is_rearing() and not before.is_rearing() =>
      rearing(after, world)
    else => none
  }
}

// A rise is given one reason at most.
fn rising(before: Frog, after: Frog, world: World, takeoffs: Takeoffs) -> Event? {
  if takeoffs.pad_cleared_by(after) is some(pad) and reasons.pad_throws(world, after, pad) {
    return :pushed_off(after.name, pad)
  }

  is_noticed = before.altitude() < noticed_height <= after.altitude()
  if is_noticed and not takeoffs.was_pushed(after.name) { leaping(after, world) } else { none }
}

// A frog that's only coasting, or that like charges drive upward, isn't said to be pulled.
fn leaping(frog: Frog, world: World) -> Event? {
  is_pulled = world.pull_on(frog).lift() > frog.weight()
    and reasons.attraction(world, frog, :head) + reasons.attraction(world, frog, :tail)
      > frog.weight()
    and not reasons.repels(world, frog)
  if is_pulled { :leapt(frog.name) } else { none }
}

fn rearing(frog: Frog, world: World) -> Event? {
  end: End = if frog.tilt > 0.0 { :head } else { :tail }
  pull = world.pull_on(frog)
  is_pulled = -pull.on(end).y > frog.weight() / 2.0
    and reasons.attraction(world, frog, end) > frog.weight() / 2.0
    and pull.lift() >= 0.0
    and not reasons.repels(world, frog)
  if is_pulled { :reared(frog.name, end) } else { none }
}

fn parting(frog: Frog, world: World) -> Event {
  claim is_true_of(result, frog, world)

  is_thrown = reasons.has_like_charge(world, frog) and reasons.repels(world, frog)
  if is_thrown { :thrown(frog.name) } else { :dropped(frog.name) }
}

fn crossing(hop: Hop, ledger: Ledger) -> Event? {
  claim result is not some(:leapt(_) | :reared(_, _) | :thrown(_) | :pushed_off(_, _))

  match (hop.from, hop.to) {
    (:cloth(cloth), patch) if ledger.at(patch) < 0 => :rubbed(cloth)
    (patch, :cloth(cloth)) if ledger.at(patch) > 0 => :rubbed(cloth)
    (:rod(_), :foil(_, _)) | (:foil(_, _), :rod(_)) => :rod_on_foil
    (:rod(_), :ground) | (:ground, :rod(_)) => :rod_in_pond
    (:frog(name, _), :foil(_, _)) | (:foil(_, _), :frog(name, _)) => :traded_with_foil(name)
    (:frog(one, _), :frog(other, _)) if Int(one) < Int(other) => :bumped(one, other)
    (:frog(one, _), :frog(other, _)) if Int(one) > Int(other) => :bumped(other, one)
    else => none
  }
}
