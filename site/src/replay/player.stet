// Which moment of a recording is shown. While that's in the past, the live show stands still.
import ../rules/sites { Name }
import ../rules/stage { Vector }
import ./recording { Recording, is_taken_over }
import ./scene { Scene, is_freshened, stepped }

data Past { moment: Int, scene: Scene }

pub type Player { pub readonly recording: Recording, past: Past? = none }
  // A replayed moment is exactly one that happened, however it was reached.
  claim if @past is some(past) {
    @recording.earliest <= past.moment < @recording.latest
      and identical(past.scene, @recording.history[past.moment])
  }

pub fn Player.new(take recording: Recording) -> Player { Player { recording } }

pub fn Player.is_replaying(self) -> Bool { @past is not none }
pub fn Player.moment(self) -> Int { @past?.moment else @recording.latest }

pub fn Player.scene(self) -> read Scene {
  claim identical(
    result,
    if @moment() < @recording.latest { @recording.history[@moment()] } else { @recording.present },
  )

  if @past is some(past) { past.scene } else { @recording.present }
}

pub fn Player.previous_event(self) -> Int? {
  // No event is skipped.
  claim if result is some(found) { found < @moment() and @recording.events.has(found) }
  claim every event in @recording.events {
    if event < @moment() { result is some(found) and event <= found }
  }

  @recording.events.last_where(event => event < @moment())
}

pub fn Player.next_event(self) -> Int? {
  claim if result is some(found) { found > @moment() and @recording.events.has(found) }
  claim every event in @recording.events {
    if event > @moment() { result is some(found) and event >= found }
  }

  @recording.events.first_where(event => event > @moment())
}

pub fn Player.go_to(edit self, moment: Int) {
  require @recording.earliest <= moment <= @recording.latest
  claim @moment() == moment

  // Looking back changes nothing.
  claim identical(@recording, old @recording)

  @past = if moment == @recording.latest {
    none
  } else {
    Past { moment, scene: @recording.scene_at(moment) }
  }
}

// Shows the next moment, which is a new one only at the present.
pub fn Player.step(edit self) {
  claim @moment() == (old self).moment() + 1
  claim if (old self).is_replaying() {
    identical(@recording, old @recording)
  } else {
    identical(@recording.present, stepped(old @recording.present))
  }

  match @past.take() {
    none => @recording.step()
    some(past) => if past.moment + 1 < @recording.latest {
      @past = Past {
        moment: past.moment + 1,
        scene: @recording.scene_after(past.moment, past.scene),
      }
    }
  }
}

pub fn Player.try_from_here(edit self) {
  spec moment = (old self).moment()
  claim @moment() == moment and @recording.latest == moment
  claim @recording.earliest == old @recording.earliest
  claim identical(@recording.history, (old @recording.history)[..=moment])
  claim if (old self).is_replaying() { is_taken_over((old self).scene(), @scene()) }

  if @past.take() is some(past) { @recording.resume_from(past.moment) }
}

pub fn Player.move_hand(edit self, point: Vector) {
  claim if (old self).is_replaying() { identical(self, old self) }

  if @past is none { @recording.move_hand(point) }
}

pub fn Player.carry(edit self, name: Name, point: Vector) {
  claim if (old self).is_replaying() { identical(self, old self) }

  if @past is none { @recording.carry(name, point) }
}

pub fn Player.let_go(edit self) {
  claim if (old self).is_replaying() { identical(self, old self) }

  if @past is none { @recording.let_go() }
}

pub fn Player.can_freshen_cloths(self) -> Bool {
  @past is none and @recording.present.world.ledger.has_charged_cloth()
}

pub fn Player.freshen_cloths(edit self) {
  claim if (old self).is_replaying() {
    identical(self, old self)
  } else {
    is_freshened((old self).scene(), @scene())
  }

  // The timeline keeps its times, its events and its past.
  spec before = old @recording
  claim @moment() == (old self).moment()
  claim @recording.earliest == before.earliest and @recording.latest == before.latest
  claim @recording.events == before.events and identical(@recording.history, before.history)

  if @can_freshen_cloths() { @recording.freshen_cloths() }
}
