// The demonstrations. Each only moves the hand, so whatever follows comes from the ordinary rules.
import vectors { vec2 }
import ./frog { Frog }
import ./motion { is_in_place, tick }
import ./rod { Rod }
import ./sites { Cloth }
import ./stage { Vector }
import ./world { World }

pub type Experiment = leap | rub | rear | cling | foil | pond

// Take the hand to a point, in so many seconds.
data Cue { to: Vector, seconds: F64 }

fn cue(x: F64, y: F64, seconds: F64) -> Cue { Cue { to: vec2(x, y), seconds } }

fn to_and_fro(there: Cue, back: Cue, times: Int) -> List<Cue> {
  List.filled_by(2 * times, index => if index % 2 == 0 { there } else { back })
}

fn rub_all_over(cloth: Cloth) -> List<Cue> {
  x = stage.cloth_x(cloth)
  to_and_fro(cue(x - 156.0, 120.0, 0.55), cue(x + 156.0, 150.0, 0.55), 3)
}

fn cues_for(experiment: Experiment) -> List<Cue> {
  match experiment {
    :leap =>
      rub_all_over(:wool) + [cue(300.0, 270.0, 0.9), cue(300.0, 340.0, 2.0), cue(300.0, 340.0, 4.0)]
    :rub => to_and_fro(cue(396.0, 70.0, 0.35), cue(396.0, 180.0, 0.35), 4)
      + [cue(804.0, 180.0, 1.2)]
      + to_and_fro(cue(804.0, 70.0, 0.35), cue(804.0, 180.0, 0.35), 4)
      + [cue(600.0, 230.0, 1.2)]
    :rear =>
      rub_all_over(:wool) + [cue(330.0, 250.0, 0.9), cue(330.0, 305.0, 1.5), cue(330.0, 305.0, 1.5)]
    :cling => [
      cue(150.0, 130.0, 1.4), cue(150.0, 260.0, 0.5), cue(300.0, 430.0, 1.2),
      cue(300.0, 484.0, 1.2), cue(300.0, 484.0, 1.5), cue(520.0, 330.0, 3.0),
      cue(520.0, 330.0, 1.0),
    ]
    :foil => rub_all_over(:silk) + [
      cue(936.0, 300.0, 1.0), cue(936.0, 475.0, 2.0), cue(936.0, 475.0, 1.0),
      cue(660.0, 230.0, 2.0), cue(600.0, 130.0, 0.8),
    ]
    :pond => rub_all_over(:wool) + [
      cue(600.0, 150.0, 0.8), cue(640.0, 330.0, 3.0), cue(640.0, 330.0, 4.0),
      cue(600.0, 130.0, 1.0), cue(600.0, 130.0, 2.0),
    ]
  }
}

// The stage as a demonstration wants it, with no charge anywhere.
pub fn set_for(experiment: Experiment) -> World {
  claim every frog in result.frogs { is_in_place(frog) }

  out_of_the_way: List<Frog> = [
    Frog(:bruno, 60.0, :right), Frog(:pip, 165.0, :right), Frog(:moss, 270.0, :right),
  ]
  match experiment {
    :foil => World { frogs: out_of_the_way + [Frog(:lily, 375.0, :right)] }
    // From any further out, Lily would be thrown against the low pad, and charge it.
    :pond => World { frogs: out_of_the_way + [Frog(:lily, 600.0, :left)] }
    else => World {}
  }
}

pub type Demo { cues: List<Cue>, from: Vector = Rod {}.center, seconds: F64 = 0.0 }

pub fn Demo.new(experiment: Experiment) -> Demo { Demo { cues: cues_for(experiment) } }

// Where the hand is a tick later, or none once the demonstration is over.
pub fn Demo.next_hand(edit self) -> Vector? {
  current = copy try @cues.first()
  @seconds += tick
  done = min(@seconds / current.seconds, 1.0)
  hand = @from.mix(current.to, done * done * (3.0 - 2.0 * done))
  if done == 1.0 { self = Demo { cues: copy @cues[1..], from: current.to } }
  hand
}
