import vectors { vec2 }
import ./helpers {
  Film, any_show, each_push_onto_pip, give, patches, play_freely, with_each_patch_at, with_rod_at,
}
import ./model { drawn_up, pushed_up }
import ./rod { Rod }
import ./stage { Vector }
import ./world { World }

test "a leap is told in order, with the electrons going the right way for the rod's sign" {
  (units, verb, way) = each((-9, "takes", "from"), (9, "gives", "to"))
  hand = vec2(300.0, 340.0)
  var world = World { ledger: with_each_patch_at(units), rod: Rod { center: hand }, hand }
  var story = Story {}
  while story.lines.size < 5 {
    before = copy world.frogs
    tick = world.step()
    story.observe(before, world, tick)
  }

  expect story.lines.reversed().map(line => line.event.text()) == [
    "Pip rears up, pulled by the charge in its head.",
    "Pip leaps! The pull beats its weight of 20.",
    "Pip clings to the rod.",
    "Pip {verb} {72 - world.ledger.on_rod().abs()} electrons {way} the rod.",
    "Pip shoots away! Like charges repel.",
  ]
}

test "a frog that takes six electrons and then six more is said to have taken twelve" {
  var world = with_rod_at(300.0, 130.0, -9), story = Story {}
  for x in [120.0, 420.0] {
    world.carry(:pip, vec2(x, 160.0))
    before = copy world.frogs
    tick = world.step()
    story.observe(before, world, tick)
  }

  expect world.ledger.on_frog(:pip) == -12
  expect story.lines[0].event.text() == "Pip takes 12 electrons from the rod."
}

fn electrons_told(events: [Event], name: Name) -> Int {
  events.sum(event => if event is :shared(taker, gained) and taker == name { gained } else { 0 })
}

test "whatever is told, the lines add up to the electrons that crossed" (picks: [u8; 6]) {
  choices = [
    Event.shared(:pip, 1), :shared(:pip, 2), :shared(:pip, -1), :shared(:moss, 1), :clung(:pip),
    :thrown(:pip),
  ]
  events = picks.map(pick => choices[Int(pick) % choices.size])
  var story = Story {}
  for event in events { story.tell(event) }
  shown = story.lines.map(line => line.event)
  for name in Name.all {
    expect electrons_told(shown, name) == electrons_told(events, name)
  }

  expect not shown.any(event => event is :shared(_, 0))
}

test "rubbing on and on is told once, and only the latest lines are kept" {
  var story = Story {}
  for _ in 0..20 { story.tell(:rubbed(:wool)) }
  expect story.lines.size == 1
  for gained in 1..=20 { story.tell(:shared(Name.all[gained % 4], gained)) }
  expect story.lines.map(line => line.number) == [21, 20, 19, 18, 17, 16]
}

test "when the flow to the ground turns round, the commentary gives the way that it went last" {
  var story = Story {}
  for event in [
    Event.gave_to_ground(:lily), :rubbed(:wool), :took_from_ground(:lily), :gave_to_ground(:lily),
  ] {
    story.tell(event)
  }

  expect story.lines.map(line => line.event) == [:gave_to_ground(:lily), :rubbed(:wool)]
}

test "a negative frog that lands in the pond and drains isn't said to take electrons from it" {
  var world = with_rod_at(600.0, 300.0, -9)
  give(edit world.ledger, :frog(:pip, :head), -6)
  var film = Film(world)
  film.drop(:pip, 680.0, 500.0)
  film.wait(480)
  drained = film.frames.first_where(frame => frame.world.ledger.on_frog(:pip) >= 0)
    else panic("Pip never drained")
  expect drained.said == [:gave_to_ground(:pip)]
}

test "in free play, a line about the ground gives the way that most of the electrons went" (
  seed: u64,
) {
  set_time_limit(300s)
  var takeoffs = Takeoffs()
  play_freely(seed, (before, world, happened) => {
    said = events_in(before.frogs, world, happened, edit takeoffs)
    if happened.hops.is_empty() { return }
    var through_pond = Ledger()
    for hop in happened.hops {
      if hop.from is :ground or hop.to is :ground { through_pond.pass(hop) }
    }

    for name in Name.all {
      expect said.has(:gave_to_ground(name)) == (through_pond.on_frog(name) > 0)
      expect said.has(:took_from_ground(name)) == (through_pond.on_frog(name) < 0)
    }
  })
}

test "a frog that picks up charge from its pad is told of" {
  hand = vec2(920.0, 260.0)
  var world = World { ledger: with_each_patch_at(-9), rod: Rod { center: hand }, hand }
  tick = world.step()
  var takeoffs = Takeoffs()
  expect events_in(World {}.frogs, world, tick, edit takeoffs).has(:traded_with_foil(:lily))
  expect world.ledger.on_frog(:lily) > 0
}

test "a rod that's pushed down onto the frogs isn't said to repel one before they've shared charge" {
  said = each_push_onto_pip().said()
  expect said.any(event => event is :shared(:pip, _))
  for index, event in said {
    if event is :thrown(name) {
      expect said[..index].any(earlier => earlier is :shared(taker, _) and taker == name)
    }
  }
}

fn tells_of_charge(event: Event, name: Name) -> Bool {
  match event {
    :shared(one, _) | :traded_with_foil(one) | :gave_to_ground(one) | :took_from_ground(one) =>
      one == name
    :bumped(one, other) => one == name or other == name
    else => false
  }
}

test "in any show, like charges are said to repel only once the marks show them" (seed: u64) {
  set_time_limit(300s)
  for frame in any_show(seed).frames {
    for index, event in frame.said {
      :thrown(name) = event else continue
      (world, frog) = (frame.world, frame.world.frogs[Int(name)])
      var nearest = 0, least = 9999.0
      for patch, units in patches(world.ledger) {
        apart = (world.rod.patch_position(patch) - frog.center()).length()
        if units != 0 and apart < least { (nearest, least) = (units, apart) }
      }

      expect world.ledger.on_frog(name) * nearest > 0 and not frame.draws_in(frog)
      expect not frame.said[index..].any(later => tells_of_charge(later, name))
    }
  }
}

test "in any show, a rearing or a leap is put down only to a pull that's shown" (seed: u64) {
  set_time_limit(300s)
  for frame in any_show(seed).frames {
    for event in frame.said {
      if event is :leapt(name) { expect frame.card(name).has('>') }
      if event is :reared(name, end) {
        expect frame.card(name).starts_with("up")
        expect -frame.world.pulls()[Int(name)].on(end).y > F64(name.weight) / 2.0
        expect frame.world.ledger.at(:frog(name, end)) != 0
      }

      if event is :leapt(name) | :reared(name, _) {
        expect not reasons.repels(frame.world, frame.world.frogs[Int(name)])
      }
    }
  }
}

test "a frog that a like-charged pad throws upward isn't said to be pulled" {
  var world = World {}
  give(edit world.ledger, :foil(:low, 0), each(-12, 24))
  var film = Film(world)
  film.wait(240)
  expect film.frames.any(frame => frame.world.frogs[3].feet.y < 500.0)
  expect not film.said().any(event => event is :leapt(_) | :reared(_, _))
}

test "in free play, a frog is said to be pulled only if unlike charges draw it up that hard" (
  seed: u64,
) {
  set_time_limit(300s)
  var takeoffs = Takeoffs()
  play_freely(seed, (before, world, happened) => {
    for event in events_in(before.frogs, world, happened, edit takeoffs) {
      if event is :leapt(name) {
        expect drawn_up(world, name, :head) + drawn_up(world, name, :tail) > F64(name.weight)
      }

      if event is :reared(name, end) { expect drawn_up(world, name, end) > F64(name.weight) / 2.0 }
    }
  })
}

fn with_low_pad_at(units: Int) -> World {
  var world = World {}
  for unit in 0..units.abs() { give(edit world.ledger, :foil(:low, unit % 5), units.sign()) }
  world
}

// The commentary's list after a film, oldest first.
fn lines_after(film: Film) -> List<Text> {
  var story = Story {}
  for event in film.said() { story.tell(event) }
  story.lines.reversed().map(line => line.event.text())
}

test "a pad of either sign is said to push Lily off, once she has its charge" {
  var film = Film(with_low_pad_at(each(24, -24)))
  film.wait(240)
  expect lines_after(film) == [
    "Electrons cross between Lily and the foil.",
    "Lily is pushed off the foil! Like charges repel.",
  ]
  film.wait(20 * 240)
  expect film.said().count(event => event is :pushed_off(_, _)) == 1
  expect not film.said().has(:leapt(:lily))
}

test "a pad with three units doesn't throw Lily, and isn't said to" {
  var film = Film(with_low_pad_at(-3))
  film.wait(5 * 240)
  expect film.frames.all(frame => frame.doing(:lily) == "on foil")
  expect not film.said().any(event => event is :pushed_off(_, _) | :leapt(_))
}

test "a frog that a hand stands on a charged pad is said to be pushed off each time" {
  var film = Film(with_low_pad_at(48))
  for _ in 0..3 {
    film.drop(:lily, stage.pad_center(:low).x, 500.0)
    film.wait(60)
  }

  expect lines_after(film).count(line => line.starts_with("Lily is pushed off")) == 3
}

test "a frog that flies up through a pad didn't take off from it" {
  var world = with_low_pad_at(48)
  world.frogs[3] = Frog {
    ..world.frogs[3],
    stance: :flying,
    feet: vec2(900.0, 530.0),
    velocity: vec2(0.0, -900.0),
  }

  var film = Film(world)
  film.wait(60)
  expect film.now().frogs[3].feet.y < 500.0
    and reasons.pad_throws(film.now(), film.now().frogs[3], :low)
  expect not film.said().any(event => event is :pushed_off(_, _))
}

test "a frog that's both pushed by its pad and pulled by the rod is given one reason" {
  var world = with_low_pad_at(24)
  (world.rod.center, world.hand) = (vec2(900.0, 300.0), vec2(900.0, 300.0))
  for patch in 0..8 { give(edit world.ledger, :rod(patch), -4) }
  var film = Film(world)
  film.wait(60)
  frame = film.frames.first_where(each_frame => each_frame.said.has(:pushed_off(:lily, :low)))
    else panic("Lily wasn't pushed off")
  expect leaping(frame.world.frogs[3], frame.world) == :leapt(:lily)
  expect not film.said().has(:leapt(:lily))
}

// What's said if a tick moves Lily between two points, measured from the low pad's right corner.
// The pad repels her, and a rod overhead attracts her, each by more than her weight.
fn told_of_flight(edit takeoffs: Takeoffs, from: Vector, to: Vector) -> List<Event> {
  var world = with_low_pad_at(48)
  give(edit world.ledger, :frog(:lily, :head), 12)
  for patch in 0..8 { give(edit world.ledger, :rod(patch), -9) }
  corner = stage.pad_center(:low) + vec2(80.0, 0.0)
  world.rod.center = corner + to - vec2(0.0, 150.0)
  world.frogs[3] = Frog { ..world.frogs[3], stance: :flying, feet: corner + from }
  before = copy world.frogs
  world.frogs[3].feet = corner + to
  events_in(before, world, Tick { hops: [], pulls: world.pulls() }, edit takeoffs)
}

test "a rise past the edge of a pad gets only the first of its reasons" {
  // She leaves the low pad's corner, and rises past the high pad, or over the pond.
  (path, told) = each(
    ([vec2(0.0, -9.0), vec2(60.0, -31.0), vec2(60.0, -39.0)], Event.pushed_off(:lily, :low)),
    ([vec2(1.0, -2.0), vec2(1.0, -5.0), vec2(1.0, -9.0)], Event.leapt(:lily)),
  )
  var takeoffs = Takeoffs(), said = List<Event>(), from = vec2(0.0, 0.0)
  for to in path {
    said.append(told_of_flight(edit takeoffs, from, to))
    from = to
  }

  expect said == [told]
}

test "in free play, a frog is said to be pushed off just when it first clears a pad that throws it" (
  seed: u64,
) {
  set_time_limit(300s)
  var takeoffs = Takeoffs()

  // For each frog, the pad that it has yet to clear, and whether this rise has had its reason.
  var leaving = List<Pad?>.filled(4, none), has_reason = [false; 4]
  play_freely(seed, (before, world, happened) => {
    said = events_in(before.frogs, world, happened, edit takeoffs)
    for index, frog in world.frogs {
      was = before.frogs[index]
      if was.stance is not :flying or was.velocity.y >= 0.0 { has_reason[index] = false }
      if was.stance is not :flying { leaving[index] = none }
      if was.rests_on() is some(:pad(pad)) { leaving[index] = pad }

      var expected = List<Event>()
      if leaving[index] is some(pad) {
        height = stage.pad_center(pad).y - frog.feet.y
        is_due = height >= 8.0
          and was.stance is :flying
          and frog.stance is :flying
          and not has_reason[index]
          and world.ledger.on_frog(frog.name) * world.ledger.on_pad(pad) > 0
          and pushed_up(world, frog.name, pad) > frog.weight()
        if is_due { expected.push(:pushed_off(frog.name, pad)) }
        if not 0.0 <= height < 8.0 { leaving[index] = none }
      }

      expect said.filter(event => event is :pushed_off(name, _) and name == frog.name) == expected
      for at, event in said {
        if not expected.has(event) { continue }
        expect not said[at..].any(later => tells_of_charge(later, frog.name))
        expect not said.has(:leapt(frog.name))
      }

      if said.has(:leapt(frog.name)) { has_reason[index] = true }
    }
  })
}

// How a Pip with this charge is said to come off, just under or over the fourth patch.
fn parting_from(charges: [Int], on_pip: Int, rod_above: F64 = 40.0) -> Event {
  pip = Frog { ..Frog(:pip, 300.0, :right), stance: :flying, feet: vec2(300.0, 400.0) }
  var world = World { frogs: [pip], rod: Rod { center: pip.center() + vec2(18.0, -rod_above) } }
  for patch, units in charges { give(edit world.ledger, :rod(patch), units) }
  give(edit world.ledger, :frog(:pip, :head), on_pip)
  parting(pip, world)
}

test "a frog shoots away if it's repelled and is like the nearest charged patch, or else slips off" {
  expect parting_from([-9; 8], -5) == :thrown(:pip)
  expect parting_from([9; 8], 5, rod_above: -40.0) == :thrown(:pip)
  expect parting_from([1, 0, 0, 0, -9], -5) == :thrown(:pip)

  expect parting_from([-9; 8], each(0, 5)) == :dropped(:pip)
  expect parting_from([0; 8], -5) == :dropped(:pip)
  expect parting_from([0, 0, 0, 1, -9], -5) == :dropped(:pip)
  expect parting_from([0, 0, 0, -1, 9], -5) == :dropped(:pip)
}

test "no later line takes away the one that tells how a thrown frog got its charge" {
  (cause, later) = each(
    (Event.shared(:pip, 6), Event.shared(:pip, 6)),
    (Event.bumped(:bruno, :pip), Event.bumped(:bruno, :pip)),
    (Event.traded_with_foil(:pip), Event.traded_with_foil(:pip)),
    (Event.took_from_ground(:pip), Event.gave_to_ground(:pip)),
  )
  parted = each(Event.thrown(:pip), :pushed_off(:pip, :low))
  var story = Story {}
  for event in [cause, parted, later] { story.tell(event) }
  expect story.lines.map(line => line.event) == [later, parted, cause]
}

test "whatever the rod starts with, a cloth is said to turn patches only to a sign that they show" {
  (cloth, sign) = each((Cloth.wool, -1), (Cloth.silk, 1))
  var film = Film(with_rod_at(stage.cloth_x(cloth), 60.0, each(-8..=9) * -sign))
  for stroke in 0..6 {
    film.drag_to(stage.cloth_x(cloth), [190.0, 60.0][stroke % 2], 40)
  }

  expect film.said().has(:rubbed(cloth))
  for frame in film.frames {
    if frame.said.has(:rubbed(cloth)) {
      expect patches(frame.world.ledger).any(units => units * sign > 0)
    }
  }
}
