import vectors { vec2 }
import ../rules/helpers { play_lesson }
import ./actions { Action, about_to_leap, point }

// Looking back is the player's job.
type Move = Action where it is not :go_back(_) | :now | :try_from_here
type Moves = List<Move> where it.size <= 12

test "each kept moment is the scene that an unrecorded show had then" (moves: Moves, kept: u8) {
  world = about_to_leap()
  var recording = Recording(world, kept_ticks: Int(kept)), plain = Scene { world }
  var scenes: List<Scene> = [plain], events = List<Int>()
  for move in moves {
    match move {
      :hand(x, y) => {
        recording.move_hand(point(x, y))
        plain.world.hand = point(x, y)
      }
      :carry(name, x, y) => {
        recording.carry(name, point(x, y))
        plain.world.carry(name, point(x, y))
      }
      :let_go => {
        recording.let_go()
        plain.world.let_go()
      }
      :freshen_cloths => {
        recording.freshen_cloths()
        plain.freshen_cloths()
      }
      :play(ticks) => for _ in 0..ticks {
        recording.step()
        if plain.step() { events.push(scenes.size) }
        scenes.push(plain)
      }
      :go_back(_) | :now | :try_from_here => panic("that's no Move")
    }

    expect recording.present == plain
  }

  (earliest, latest) = (max(scenes.size - 1 - kept, 0), scenes.size - 1)
  expect (recording.earliest, recording.latest) == (earliest, latest)
  expect recording.events == events.filter(moment => moment >= earliest)
  for moment in earliest..latest by 17 { expect recording.scene_at(moment) == scenes[moment] }
  expect recording.scene_at(latest) == scenes[latest]
}

test "a frog that's moved during a pause ends the lull in the replay too" {
  var recording = Recording(World {})
  for _ in 0..1210 { recording.step() }
  recording.carry(:pip, vec2(680.0, 300.0))
  recording.let_go()
  recording.step()
  expect recording.scene_at(1210).world.lull.has_begun()
  expect recording.scene_at(1210).world.frogs == World {}.frogs
  expect recording.scene_at(1211) == recording.present
  expect not recording.present.world.lull.has_begun()
}

test "six minutes after Leap began, the last five are kept, and no more" {
  set_time_limit(120s)
  var recording = Recording(World {})
  play_lesson(:leap, hand => {
    recording.move_hand(hand)
    recording.step()
  })

  for _ in recording.latest..6 * 60 * 240 { recording.step() }
  expect (recording.earliest, recording.latest) == (60 * 240, 360 * 240)
  expect recording.events.is_empty()
  expect recording.reels.sum(reel => reel.inputs.size) == 300 * 240
  tally = recording.scene_at(60 * 240).world.ledger.tally()
  expect (tally.wool, tally.rod, tally.frogs, tally.ground) == (72, -44, -10, -18)
}
