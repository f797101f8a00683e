import random
import vectors { vec2 }
import ./demo { Demo, Experiment }
import ./field
import ./frog { Frog }
import ./ledger { Hop, Ledger }
import ./rod { Rod }
import ./sites { End, Name, Pad, Site, patch_count, spot_count }
import ./stage { Vector }
import ./story { Event }
import ./takeoffs { Takeoffs }
import ./wording
import ./world { Tick, World }

// Adds charge to a site, at the ground's expense.
pub fn give(edit ledger: Ledger, site: Site, units: Int) {
  for _ in 0..units { ledger.pass(Hop { from: site, to: :ground }) }
  for _ in units..0 { ledger.pass(Hop { from: :ground, to: site }) }
}

pub fn with_each_patch_at(units: Int) -> Ledger {
  var ledger = Ledger()
  for patch in 0..patch_count { give(edit ledger, :rod(patch), units) }
  ledger
}

pub fn patches(ledger: Ledger) -> List<Int> {
  List.filled_by(patch_count, patch => ledger.at(:rod(patch)))
}

pub fn spots(ledger: Ledger, pad: Pad) -> List<Int> {
  List.filled_by(spot_count, spot => ledger.at(:foil(pad, spot)))
}

pub fn with_rod_at(x: F64, y: F64, units: Int) -> World {
  World { ledger: with_each_patch_at(units), rod: Rod { center: vec2(x, y) }, hand: vec2(x, y) }
}

// The stage as the class sees it after a tick, and what the commentary said of that tick.
pub data Frame { world: World, said: List<Event> = [] }

// Whether the whole force on a frog, and the rod's own part of it, both point toward the rod.
pub fn Frame.draws_in(self, frog: Frog) -> Bool {
  toward = @world.rod.nearest_to(frog.center()) - frog.center()
  places = field.all_places(@world.rod, @world.frogs)
  [places, places.filter(place => place.site is :rod(_))].all(
    sources => field.pull_on(frog, sources, @world.ledger).total().dot(toward) > 0.0
  )
}

// The forces on a frog's card.
pub fn Frame.card(self, name: Name) -> Text {
  wording.contest(@world.pulls()[Int(name)].lift(), name.weight)
}

// What a frog's card says that it's doing.
pub fn Frame.doing(self, name: Name) -> Text { wording.doing(@world.frogs[Int(name)], @world.rod) }

// A show, with a frame for each tick.
pub data Film { frames: List<Frame>, takeoffs: Takeoffs = Takeoffs() }

pub fn Film.new(take world: World) -> Film { Film { frames: [Frame { world }] } }
pub fn Film.now(self) -> World { @frames[@frames.size - 1].world }
pub fn Film.said(self) -> List<Event> { @frames.flat_map(frame => frame.said) }

fn Film.shoot(edit self, take world: World) {
  before = copy world.frogs
  happened = world.step()
  said = story.events_in(before, world, happened, edit @takeoffs)
  @frames.push(Frame { world, said })
}

// Takes the hand steadily to a point.
pub fn Film.drag_to(edit self, x: F64, y: F64, ticks: Int = 1) {
  from = @now().hand
  for done in 1..=ticks {
    @shoot(World { ..@now(), hand: from.mix(vec2(x, y), F64(done) / F64(ticks)) })
  }
}

pub fn Film.drop(edit self, name: Name, x: F64, y: F64) {
  var world = @now()
  world.carry(name, vec2(x, y))
  world.let_go()
  @shoot(world)
}

pub fn Film.wait(edit self, ticks: Int) {
  for _ in 0..ticks { @shoot(@now()) }
}

// Plays a lesson to its end. `run_tick` is given where the lesson has the hand for each tick.
pub fn play_lesson(experiment: Experiment, run_tick: fn(Vector)) {
  var playing = Demo(experiment)
  while playing.next_hand() is some(hand) { run_tick(hand) }
}

pub fn Film.of_lesson(experiment: Experiment) -> Film {
  var film = Film(demo.set_for(experiment))
  play_lesson(experiment, hand => film.shoot(World { ..film.now(), hand }))
  film
}

// The most ticks on end that a frog sits tilted with nothing pulling its raised end upward.
pub fn Film.longest_idle_tilt(self, name: Name) -> Int {
  var ticks = 0, longest = 0
  for frame in @frames {
    frog = frame.world.frogs[Int(name)]
    is_idle = frog.stance is :sitting(_)
      and frog.tilt != 0.0
      and frame.world.pull_on(frog).on(if frog.tilt > 0.0 { :head } else { :tail }).y >= 0.0
    ticks = if is_idle { ticks + 1 } else { 0 }
    longest = max(longest, ticks)
  }

  longest
}

// The most times that a frog starts to cling within so many ticks, on its card or in the
// commentary, while its charge is unchanged and the rod moves too slowly to see.
pub fn Film.most_clings(self, name: Name, within: Int) -> Int {
  var starts = List<Int>(), most = 0
  for now in 1..@frames.size {
    (before, after) = (@frames[now - 1].world, @frames[now].world)
    has_moved = (after.rod.center - before.rod.center).length() > 0.002
    if has_moved or after.ledger.on_frog(name) != before.ledger.on_frog(name) { starts.clear() }
    is_on_card =
      @frames[now].doing(name) == "clinging" and @frames[now - 1].doing(name) != "clinging"
    if is_on_card or @frames[now].said.has(:clung(name)) { starts.push(now) }
    most = max(most, starts.count(start => now - start <= within))
  }

  most
}

// The last frame in which the rod moved, or a frog's overall charge changed.
pub fn Film.last_stir(self) -> Int {
  for now in reverse 1..@frames.size {
    (before, after) = (@frames[now - 1].world, @frames[now].world)
    if (after.rod.center - before.rod.center).length() > 0.002 { return now }
    if Name.all.any(name => after.ledger.on_frog(name) != before.ledger.on_frog(name)) {
      return now
    }
  }

  0
}

// The most times that a card changes what its frog is doing in five seconds, from a frame on.
pub fn Film.most_changes(self, name: Name, from: Int) -> Int {
  var changes = List<Int>(), most = 0
  for now in from + 1..@frames.size {
    if @frames[now].doing(name) == @frames[now - 1].doing(name) { continue }
    changes.push(now)
    most = max(most, changes.count(change => now - change <= 5 * 240))
  }

  most
}

// How far a frog's head or tail gets from where it is in a frame.
pub fn Film.farthest_stray(self, name: Name, from: Int) -> F64 {
  start = @frames[from].world.frogs[Int(name)]
  var farthest = 0.0
  for frame in @frames[from..] {
    for end in End.all {
      strayed = frame.world.frogs[Int(name)].position(end) - start.position(end)
      farthest = max(farthest, strayed.length())
    }
  }

  farthest
}

// How many radians a frog turns through, either way, from a frame on.
pub fn Film.distance_turned(self, name: Name, from: Int) -> F64 {
  tilts = @frames[from..].map(frame => frame.world.frogs[Int(name)].tilt)
  var turned = 0.0
  for now in 1..tilts.size { turned += (tilts[now] - tilts[now - 1]).abs() }
  turned
}

// The frogs are dragged from where a new page has them, and let go at these points. A full rod is
// then brought from the cloths' height to 235, which is just below them.
pub fn full_rod_over(x: F64, sign: Int, moves: [(Name, F64, F64)]) -> Film {
  var film = Film(with_rod_at(600.0, 130.0, 0))
  for (name, to_x, to_y) in moves { film.drop(name, to_x, to_y) }
  film.wait(240)
  film = Film(World { ..film.now(), ledger: with_each_patch_at(9 * sign) })
  film.drag_to(600.0, 235.0, 60)
  film.drag_to(x, 235.0, 120)
  film
}

// Whether a frog has had plus marks at one end and minus at the other, and been said to rear or
// leap.
pub fn Film.has_stirred(self, name: Name) -> Bool {
  ledgers = @frames.map(frame => frame.world.ledger)
  ledgers.any(ledger => ledger.at(:frog(name, :head)) * ledger.at(:frog(name, :tail)) < 0)
    and @said().any(event => event is :reared(who, _) | :leapt(who) and who == name)
}

// A full rod rests above Pip, and is pushed down onto him: at once, or in a second with either
// sign.
pub fn each_push_onto_pip() -> Film {
  (units, y, ticks) = each((-9, 575.0, 1), (-9, 581.0, 240), (9, 581.0, 240))
  var film = Film(with_rod_at(290.0, 220.0, units))
  film.wait(240)
  film.drag_to(290.0, y, ticks)
  film.wait(6 * 240)
  film
}

// A show that's drawn from a seed. Each end of the rod has its own charge, and a pad or a frog may
// have some. The rod is waved low over the frogs, some are dropped beside it, and then it's left.
pub fn any_show(seed: u64) -> Film {
  var dice = random.new(seed)
  var world = with_rod_at(500.0, 220.0, 0)
  (left, right, split) = (dice.below(19) - 9, dice.below(19) - 9, dice.below(2 * patch_count))
  for patch in 0..patch_count {
    give(edit world.ledger, :rod(patch), if patch < split { left } else { right })
  }

  for site in [Site.foil(:low, 0), :frog(:bruno, :head), :frog(:pip, :head)] {
    if dice.below(4) == 0 { give(edit world.ledger, site, dice.below(49) - 24) }
  }

  var film = Film(world)
  for _ in 0..=dice.below(3) {
    (x, y) = (100.0 + dice.float() * 1000.0, 600.0 - dice.float() * dice.float() * 500.0)
    film.drag_to(x, y, 1 + dice.below(480))
    if dice.below(4) == 0 {
      film.drop(Name.all[dice.below(4)], x + dice.float() * 360.0 - 180.0, y + 30.0)
    }

    film.wait(dice.below(200))
  }

  film.wait(6 * 240)
  film
}

// A rod that has little charge to spare is lowered beside a frog, and left for 17 seconds. Frogs
// that have used up their tries then stay in its field, and have to find a way to rest.
pub fn any_rod_left_low(seed: u64) -> Film {
  var dice = random.new(seed)
  var film = Film(with_rod_at(500.0, 300.0, (2 + dice.below(3)) * [-1, 1][dice.below(2)]))
  beside = film.now().frogs[dice.below(4)].feet
  (across, up) = (dice.float() * 320.0 - 160.0, 15.0 + dice.float() * 65.0)
  film.drag_to(beside.x + across, beside.y - up, 1 + dice.below(240))
  film.wait(17 * 240)
  film
}

// Any lesson's stage. The rod is empty, full of either sign or charged patch by patch, and each pad
// and each frog may have a charge too.
fn any_stage(edit dice: random.Rng) -> World {
  var world = demo.set_for(Experiment.all[dice.below(Experiment.all.size)])
  style = dice.below(4)
  for patch in 0..patch_count {
    give(edit world.ledger, :rod(patch), [0, -9, 9, dice.below(19) - 9][style])
  }

  for site in Pad.all.map(pad => Site.foil(pad, 0)) + Name.all.map(name => Site.frog(name, :tail)) {
    if dice.below(3) == 0 { give(edit world.ledger, site, dice.below(97) - 48) }
  }

  world
}

// A point by a frog, by the rod, on a cloth, on a pad, or anywhere on the stage or beyond it.
fn any_point(edit dice: random.Rng, world: World) -> Vector {
  (middle, spread) = match dice.below(6) {
    0 => (world.frogs[dice.below(4)].feet - vec2(0.0, 120.0), 150.0)
    1 => (world.rod.center, 120.0)
    2 => (vec2([300.0, 900.0][dice.below(2)], 124.0), 100.0)
    3 => (stage.pad_center(Pad.all[dice.below(2)]), 120.0)
    else => (vec2(600.0, 400.0), 700.0)
  }

  middle + vec2(dice.float() * 2.0 - 1.0, dice.float() * 2.0 - 1.0) * spread
}

// A pupil plays with any stage: dragging the rod about, and picking up, holding and dropping frogs.
// `check` is given the stage before and after each tick.
pub fn play_freely(seed: u64, check: fn(World, World, Tick)) {
  var dice = random.new(seed)
  var world = any_stage(edit dice)
  for _ in 0..8 {
    (from, to, drag_ticks) = (world.hand, any_point(edit dice, world), 1 + dice.below(2) * 120)
    is_rod = dice.below(3) > 0
    world.let_go()
    if not is_rod { world.carry(Name.all[dice.below(4)], to) }
    for done in 1..=drag_ticks + dice.below(200) {
      if is_rod {
        world.hand = from.mix(to, min(F64(done) / F64(drag_ticks), 1.0))
      }

      before = copy world
      happened = world.step()
      check(before, world, happened)
    }
  }
}
