// Which moment of a recording is shown. While that's in the past, the live show stands still.
import ../rules/sites { Name }
import ../rules/stage { Vector }
import ./recording { Recording }
import ./scene { Scene }

data Past { moment: Int, scene: Scene }

pub type Player { pub readonly recording: Recording, past: Past? = none }

pub fn Player.new(take recording: Recording) -> Player { Player { recording } }

pub fn Player.is_replaying(self) -> Bool { @past is not none }
pub fn Player.moment(self) -> Int { @past?.moment else @recording.latest }

pub fn Player.scene(self) -> read Scene {
  if @past is some(past) { past.scene } else { @recording.present }
}

pub fn Player.previous_event(self) -> Int? {
  @recording.events.last_where(event => event < @moment())
}

pub fn Player.next_event(self) -> Int? { @recording.events.first_where(event => event > @moment()) }

pub fn Player.go_to(edit self, moment: Int) {
  require @recording.earliest <= moment <= @recording.latest

  @past = if moment == @recording.latest {
    none
  } else {
    Past { moment, scene: @recording.scene_at(moment) }
  }
}

// Shows the next moment, which is a new one only at the present.
pub fn Player.step(edit self) {
  match @past.take() {
    none => @recording.step()
    some(past) => if past.moment + 1 < @recording.latest {
      @past = Past {
        moment: past.moment + 1,
        scene: @recording.scene_after(past.moment, past.scene),
      }
    }
  }
}

pub fn Player.try_from_here(edit self) {
  if @past.take() is some(past) { @recording.resume_from(past.moment) }
}

pub fn Player.move_hand(edit self, point: Vector) {
  if @past is none { @recording.move_hand(point) }
}

pub fn Player.carry(edit self, name: Name, point: Vector) {
  if @past is none { @recording.carry(name, point) }
}

pub fn Player.let_go(edit self) {
  if @past is none { @recording.let_go() }
}
