// The state of the show, and everything that a person can do to it.
import ./rules/motion { tick }
import ./rules/world { World }

pub var world = World {}

// Time that has passed, but is too short for a tick.
var spare_seconds = 0.0

pub fn advance(seconds: F64) {
  @spare_seconds += seconds
  while @spare_seconds >= tick {
    @spare_seconds -= tick
    _ = @world.step()
  }
}
