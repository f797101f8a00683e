// A frog whose pull barely bears its weight can lose that pull as it swings, and so would catch
// hold of the rod and slip off for ever. It gets two tries, and then no more until something
// changes.
import ./frog { Frog }
import ./rod { Rod }
import ./stage { Vector }

const most_tries = 2

// This is five seconds.
const rest_ticks = 1200

// A rod that moves no further than this is only trembling in someone's hand.
const tremor = 4.0

// How often a frog with this charge has started to cling, and where the rod was the last time.
pub type Tries { count: Int, charge: Int, rod_at: Vector, ticks_rested: Int = 0 }

pub fn Tries.new() -> Tries { Tries { count: 0, charge: 0, rod_at: Rod {}.center } }

pub fn Tries.has_another(self) -> Bool { @count < most_tries }

// Takes note of how a tick has left the frog.
pub fn Tries.observe(edit self, frog: Frog, charge: Int, rod: Rod) {
  has_moved = (rod.center - @rod_at).length() > tremor
  if has_moved or charge != @charge or @ticks_rested >= rest_ticks {
    self = Tries { count: 0, charge, rod_at: rod.center }
  }

  match frog.stance {
    :clinging(grip) if grip.seconds == 0.0 => self = Tries {
      count: @count + 1,
      charge,
      rod_at: rod.center,
    }
    // Fluttering against the rod is no rest, or it would all begin again every five seconds.
    :flying if frog.end_touching(rod) is not none => @ticks_rested = 0
    else => @ticks_rested += 1
  }
}
