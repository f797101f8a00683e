import random
import ../rules/frog { Facing }
import ../rules/helpers { play_freely }
import ../rules/sites { End }

// A tag is 24 high, and this wide for each frog in turn.
const widths = [78.0, 56.4, 67.2, 67.2]

fn distance_to_tag(point: Vector, place: Vector, index: Int) -> F64 {
  apart = point - place
  vec2(max(apart.x.abs() - widths[index] / 2.0, 0.0), max(apart.y.abs() - 12.0, 0.0)).length()
}

fn expect_plain_names(world: World, shows_forces: Bool) {
  all = places(world, shows_forces)
  for index, place in all {
    half = widths[index] / 2.0
    expect half <= place.x <= 1200.0 - half and 12.0 <= place.y <= 668.0
    for earlier in 0..index {
      apart = place - all[earlier]
      expect apart.x.abs() >= half + widths[earlier] / 2.0 or apart.y.abs() >= 24.0
    }

    own = world.frogs[index].center()
    expect distance_to_tag(own, place, index) <= 130.0
    for frog in world.frogs {
      for end in End.all {
        expect distance_to_tag(frog.position(end), place, index) >= 12.0
      }

      // Of two frogs that aren't in a heap, a name is nearer to its own.
      is_in_heap = world.frogs.count(other => (other.center() - own).length() < 120.0) > 2
      if not is_in_heap and (frog.center() - own).length() > 60.0 {
        expect (place - own).length() < (place - frog.center()).length()
      }
    }
  }
}

test "in free play, each name is by its own frog, and clear of every frog and name" (seed: u64) {
  set_time_limit(300s)
  var ticks = 0
  play_freely(seed, (_, world, _) => {
    ticks += 1
    if ticks % 100 == 0 { expect_plain_names(world, ticks % 200 == 0) }
  })
}

test "so it is when the frogs are crowded into a corner, round a pad or anywhere else" (seed: u64) {
  var dice = random.new(seed)
  for _ in 0..10 {
    middle = vec2(
      [60.0, 900.0, 1140.0, dice.float() * 1200.0][dice.below(4)],
      [50.0, 520.0, 596.0, dice.float() * 600.0][dice.below(4)],
    )
    spread = [0.0, 60.0, 240.0][dice.below(3)]
    var world = World {}
    world.rod.center = vec2(middle.x.clamp(144.0, 1056.0), dice.float() * 560.0 + 15.0)
    for index in 0..4 {
      world.carry(
        world.frogs[index].name,
        middle + vec2(dice.float() - 0.5, dice.float() - 0.5) * spread,
      )
      world.frogs[index].facing = Facing.all[dice.below(2)]
      world.frogs[index].tilt = (dice.float() * 6.0 - 3.0) * F64(dice.below(2))
    }

    expect_plain_names(world, dice.below(2) == 0)
  }
}
