import vectors { vec2 }
import ../rules/demo { Demo }
import ../rules/helpers { give, with_rod_at }

type Move = hand(x: u8, y: u8) | carry(Name, x: u8, y: u8) | let_go | freshen_cloths | wait(u8)
type Moves = List<Move> where it.size <= 12

fn point(x: u8, y: u8) -> Vector { vec2(F64(x) * 5.0, 640.0 - F64(y) * 2.5) }

test "each kept moment is the scene that an unrecorded show had then" (moves: Moves, kept: u8) {
  var world = with_rod_at(300.0, 400.0, -9)
  give(edit world.ledger, :cloth(:wool), 72)
  var recording = Recording(world, kept_ticks: Int(kept)), plain = Scene { world }
  var scenes: List<Scene> = [plain], events = List<Int>()
  for move in moves {
    match move {
      :hand(x, y) => {
        recording.move_hand(point(x, y))
        plain.world.hand = point(x, y)
      }
      :carry(name, x, y) => {
        recording.carry(name, point(x, y))
        plain.world.carry(name, point(x, y))
      }
      :let_go => {
        recording.let_go()
        plain.world.let_go()
      }
      :freshen_cloths => {
        recording.freshen_cloths()
        plain.freshen_cloths()
      }
      :wait(ticks) => for _ in 0..ticks {
        recording.step()
        if plain.step() { events.push(scenes.size) }
        scenes.push(plain)
      }
    }

    expect recording.present == plain
  }

  (earliest, latest) = (max(scenes.size - 1 - kept, 0), scenes.size - 1)
  expect (recording.earliest, recording.latest) == (earliest, latest)
  expect recording.events == events.filter(moment => moment >= earliest)
  for moment in earliest..latest by 17 { expect recording.scene_at(moment) == scenes[moment] }
  expect recording.scene_at(latest) == scenes[latest]
}

test "a frog that's moved during a pause ends the lull in the replay too" {
  var recording = Recording(World {})
  for _ in 0..1210 { recording.step() }
  recording.carry(:pip, vec2(680.0, 300.0))
  recording.let_go()
  recording.step()
  expect recording.scene_at(1210).world.lull.has_begun()
  expect recording.scene_at(1210).world.frogs == World {}.frogs
  expect recording.scene_at(1211) == recording.present
  expect not recording.present.world.lull.has_begun()
}

test "six minutes after Leap began, the last five are kept, and no more" {
  set_time_limit(120s)
  var recording = Recording(World {}), playing = Demo(:leap)
  for _ in 0..6 * 60 * 240 {
    if playing.next_hand() is some(hand) { recording.move_hand(hand) }
    recording.step()
  }

  expect (recording.earliest, recording.latest) == (60 * 240, 360 * 240)
  expect recording.events.is_empty()
  expect recording.reels.sum(reel => reel.inputs.size) == 300 * 240
  tally = recording.scene_at(60 * 240).world.ledger.tally()
  expect (tally.wool, tally.rod, tally.frogs, tally.ground) == (72, -44, -10, -18)
}
