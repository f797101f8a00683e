// What the tests of the player and of the recording share.
import vectors { vec2 }
import ../rules/demo { Experiment }
import ../rules/helpers { give, play_lesson, with_rod_at }
import ../rules/sites { Name }
import ../rules/stage { Vector }
import ../rules/world { World }
import ./player { Player }
import ./recording { Recording }
import ./scene { Scene }

// Something that a person does. Generated tests draw lists of these.
pub type Action =
  | hand(x: u8, y: u8)
  | carry(Name, x: u8, y: u8)
  | let_go
  | freshen_cloths
  | play(ticks: u8)
  | go_back(ticks: u8)
  | now
  | try_from_here

pub fn point(x: u8, y: u8) -> Vector { vec2(F64(x) * 5.0, 640.0 - F64(y) * 2.5) }

// The rod has been filled on the wool and is low over Pip, so there's soon something to record.
pub fn about_to_leap() -> World {
  var world = with_rod_at(300.0, 400.0, -9)
  give(edit world.ledger, :cloth(:wool), 72)
  world
}

// Plays a lesson, and presses Fresh cloths after each of the given ticks. Returns the player, and
// the scene that it showed at each moment.
pub fn record_lesson(experiment: Experiment, presses: [Int] = []) -> (Player, List<Scene>) {
  var player = Player(Recording(demo.set_for(experiment)))
  var seen: List<Scene> = [player.scene()]
  play_lesson(experiment, hand => {
    player.move_hand(hand)
    player.step()
    seen.push(player.scene())
    if presses.has(player.moment()) { player.freshen_cloths() }
  })

  (player, seen)
}
