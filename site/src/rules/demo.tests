// Each demonstration has to show what its lesson says that it does.
import ./helpers { Film, patches, spots }
import ./model
import ./sites { Name }
import ./story { Event }
import ./wording

fn played(experiment: Experiment) -> (World, List<Event>) {
  film = Film.of_lesson(experiment)
  var events = List<Event>()
  for event in film.said() {
    if events.last() != event { events.push(event) }
  }

  (film.now(), events)
}

fn half_a_minute_of(experiment: Experiment) -> Film {
  var film = Film.of_lesson(experiment)
  film.wait(30 * 240 - film.frames.size)
  film
}

test "leap: Pip rears, leaps, clings, takes charge and shoots away" {
  (_, events) = played(:leap)
  expect events[..4] == [:rubbed(:wool), :reared(:pip, :head), :leapt(:pip), :clung(:pip)]
  expect events[4] is :shared(:pip, gained) and gained > 0
  expect events[5] == :thrown(:pip)
}

test "leap: no frog is left standing on its tail" {
  film = half_a_minute_of(:leap)
  for name in Name.all { expect film.longest_idle_tilt(name) <= 2 * 240 }
  expect film.now().frogs[0].tilt == 0.0
}

test "leap: no frog is said to rear up while its card reads down" {
  for frame in half_a_minute_of(:leap).frames {
    for event in frame.said {
      if event is :reared(name, _) { expect frame.card(name).starts_with("up") }
    }
  }
}

test "leap: Pip isn't said to rear up when it only rocks as it lands in the pond" {
  for frame in half_a_minute_of(:leap).frames {
    if frame.world.frogs[1].stance is :sitting(:pond) {
      expect not frame.said.has(:reared(:pip, :head))
    }
  }
}

test "rub: the rod's two ends keep opposite charges, with none between them" {
  (world, _) = played(:rub)
  expect patches(world.ledger) == [-9, -9, -9, 0, 0, 9, 9, 9]
}

test "rear: Pip's head turns positive and lifts, though Pip has no charge overall" {
  (world, events) = played(:rear)
  expect events == [:rubbed(:wool), :reared(:pip, :head)]
  expect wording.doing(world.frogs[1], world.rod) == "rearing"
  expect world.ledger.at(:frog(:pip, :head)) > 0 and world.ledger.on_frog(:pip) == 0
}

test "rear: Pip is still up after half a minute, with no charge overall" {
  world = half_a_minute_of(:rear).now()
  expect wording.doing(world.frogs[1], world.rod) == "rearing" and world.ledger.on_frog(:pip) == 0
}

test "cling: Pip takes no charge, and is carried across the stage" {
  (world, _) = played(:cling)
  expect world.frogs[1].stance is :clinging(_) and world.frogs[1].feet.x > 480.0
  expect world.ledger.on_frog(:pip) == 0
}

// After the Cling lesson, the rod is lowered in three seconds and left for a minute. If it's first
// shifted 60 to the left, with Pip and Moss, they stay on the bank and don't drain into the pond.
fn cling_and_leave(shift: F64, y: F64) -> Film {
  var world = Film.of_lesson(:cling).now()
  world.hand.x += shift
  world.rod.center.x += shift
  for edit frog in world.frogs[1..3] { frog.feet.x += shift }
  var film = Film(world)
  film.drag_to(520.0 + shift, y, 3 * 240)
  film.wait(60 * 240)
  film
}

test "cling: nobody keeps catching hold of a rod that's lowered and left on or near the ground" {
  film = cling_and_leave(each(0.0, -60.0), each(stage.floor, 581.0, 551.0, 515.0))
  for name in Name.all { expect film.most_clings(name, within: 60 * 240) <= 2 }
}

test "cling: every frog and its card come to rest beside a rod that's lowered and left" {
  set_time_limit(120s)
  film = cling_and_leave(each(0.0, -60.0), each(560.0, stage.floor))
  half_way = film.frames.size - 30 * 240
  for name in Name.all {
    expect film.most_changes(name, half_way) == 0
    expect film.farthest_stray(name, half_way) <= 2.0
  }
}

test "cling: a frog that lies against a rod on the ground isn't said to be in the air" {
  set_time_limit(120s)
  film = cling_and_leave(-60.0, stage.floor)
  var touches = 0
  for frame in film.frames[film.frames.size - 30 * 240..] {
    for frog in frame.world.frogs {
      if frog.feet.y == stage.floor or not model.touches_rod(frog, frame.world.rod) { continue }
      touches += 1
      expect frame.doing(frog.name) is "at the rod" | "clinging"
    }
  }

  expect touches > 0
}

test "foil: charge from one corner covers the pad, most thickly at its edges" {
  (world, _) = played(:foil)
  foil = spots(world.ledger, :high)
  expect foil.all(units => units > 0) and foil[0] > foil[2] and foil[4] > foil[2]
  expect patches(world.ledger)[..6] == [9; 6] and world.ledger.on_rod() + foil.sum() == 72
}

test "pond: Lily leaps with charge from the ground, and ends with none" {
  (world, events) = played(:pond)
  leap = events.find(:leapt(:lily)) else panic("Lily never leapt")
  expect events[leap - 1] == :gave_to_ground(:lily) and events[leap..].has(:thrown(:lily))
  expect world.frogs[3].stance == :sitting(:pond) and world.ledger.on_frog(:lily) == 0
  expect world.ledger.at(:ground) < 0
}
