import random
import ../rules/frog { Facing }
import ../rules/helpers { play_freely }
import ../rules/sites { End }

// A tag is 24 high, and this wide for each frog in turn.
const widths = [78.0, 56.4, 67.2, 67.2]

fn distance_to_tag(point: Vector, place: Vector, index: Int) -> F64 {
  apart = point - place
  vec2(max(apart.x.abs() - widths[index] / 2.0, 0.0), max(apart.y.abs() - 12.0, 0.0)).length()
}

fn expect_plain_names(world: World, shows_forces: Bool) {
  areas = places(world, shows_forces)
  all = areas.map(area => area.center)
  for index, place in all {
    half = widths[index] / 2.0
    expect half <= place.x <= 1200.0 - half and 12.0 <= place.y <= 668.0
    for earlier in 0..index {
      apart = place - all[earlier]
      expect apart.x.abs() >= half + widths[earlier] / 2.0 or apart.y.abs() >= 24.0
    }

    // A name may have to go beyond a neighbor or a pad, on its thread.
    own = world.frogs[index].center()
    neighbors = world.frogs.count(other => (other.center() - own).length() < 240.0) - 1
    has_room = neighbors <= 1 and 120.0 < own.x < 1080.0
    is_tied = needs_thread(areas[index], world.frogs[index], world, shows_forces)
    expect distance_to_tag(own, place, index) <= if is_tied { 250.0 } else { 110.0 }
    for frog in world.frogs {
      for end in End.all {
        expect distance_to_tag(frog.position(end), place, index) >= 12.0
      }

      if not is_tied or (has_room and (frog.center() - own).length() > 60.0) {
        expect (place - own).length() <= (place - frog.center()).length()
      }
    }
  }
}

test "in free play, each name is by its own frog, and clear of every frog and name" (seed: u64) {
  set_time_limit(300s)
  var ticks = 0
  play_freely(seed, (_, world, _) => {
    ticks += 1
    if ticks % 100 == 0 { expect_plain_names(world, ticks % 200 == 0) }
  })
}

test "so it is when the frogs are crowded into a corner, round a pad or anywhere else" (seed: u64) {
  var dice = random.new(seed)
  for _ in 0..10 {
    middle = vec2(
      [60.0, 900.0, 1140.0, dice.float() * 1200.0][dice.below(4)],
      [50.0, 520.0, 596.0, dice.float() * 600.0][dice.below(4)],
    )
    spread = [0.0, 60.0, 240.0][dice.below(3)]
    var world = World {}
    world.rod.center = vec2(middle.x.clamp(144.0, 1056.0), dice.float() * 560.0 + 15.0)
    for index in 0..4 {
      world.carry(
        world.frogs[index].name,
        middle + vec2(dice.float() - 0.5, dice.float() - 0.5) * spread,
      )
      world.frogs[index].facing = Facing.all[dice.below(2)]
      world.frogs[index].tilt = (dice.float() * 6.0 - 3.0) * F64(dice.below(2))
    }

    expect_plain_names(world, dice.below(2) == 0)
  }
}

test "a frog that three others box into a corner has a clear place for its name" {
  var world = World {}
  for index, hand in [vec2(60.0, 156.0), vec2(158.0, 145.0), vec2(60.0, 50.0), vec2(129.0, 50.0)] {
    world.carry(world.frogs[index].name, hand)
  }

  world.frogs[2].tilt = -1.35
  world.frogs[2].facing = each(Facing.left, :right)
  expect_plain_names(world, each(true, false))
}

test "a frog that one neighbor boxes into a corner has its name on a thread" {
  var world = World {}
  world.carry(:bruno, vec2(1095.0, 90.0))
  world.carry(:lily, vec2(1140.0, 50.0))
  expect_plain_names(world, false)
  expect needs_thread(places(world, false)[3], world.frogs[3], world, false)
}

test "a name that has had to move keeps to one side while its frog is carried along" {
  var world = World {}
  sides = List.filled_by(200, step => {
    x = 200.0 + F64(step) * 0.37
    world.carry(:bruno, vec2(x, 566.0))
    world.carry(:pip, vec2(x, 500.0))
    places(world, true)[1].center.x < x
  })

  expect sides.all(side => side == sides[0])
}
