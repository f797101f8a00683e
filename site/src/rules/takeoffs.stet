// Which frogs are on their way up from a pad. One tick can't tell them from a frog that's flying
// through a pad or bobbing over it, so the commentary has to remember.
import ./frog { Frog }
import ./sites { Name, Pad }
import ./stage

// A smaller rise is a twitch, which nobody would notice.
pub const noticed_height = 8.0

// `pushed` is for the rest of a flight, once the frog has been said to be pushed off.
type Takeoff = rising(Pad) | pushed(Pad)

pub type Takeoffs { by_name: List<Takeoff?> = List.filled(Name.all.size, none) }

pub fn Takeoffs.new() -> Takeoffs { Takeoffs {} }

fn height_over(pad: Pad, frog: Frog) -> F64 { stage.pad_center(pad).y - frog.feet.y }

// Takes note of where a frog is as a tick begins. A hand may have stood it on a pad.
pub fn Takeoffs.observe(edit self, frog: Frog) {
  edit takeoff = @by_name[Int(frog.name)]
  is_going_on = frog.stance is :flying and match takeoff {
    some(:rising(pad)) => 0.0 <= height_over(pad, frog) < noticed_height
    some(:pushed(pad)) => 0.0 <= height_over(pad, frog)
    none => false
  }

  if not is_going_on { takeoff = none }
  if frog.rests_on() is some(:pad(pad)) { takeoff = some(:rising(pad)) }
}

// The pad that a frog took off from, in just the tick that takes it high enough to notice.
pub fn Takeoffs.pad_cleared_by(self, frog: Frog) -> Pad? {
  some(:rising(pad)) = @by_name[Int(frog.name)] else return none
  if height_over(pad, frog) >= noticed_height { pad } else { none }
}

pub fn Takeoffs.was_pushed(self, name: Name) -> Bool { @by_name[Int(name)] is some(:pushed(_)) }

pub fn Takeoffs.note_push(edit self, name: Name, pad: Pad) {
  @by_name[Int(name)] = some(:pushed(pad))
}

pub fn Takeoffs.note_leap(edit self, name: Name) { @by_name[Int(name)] = none }
