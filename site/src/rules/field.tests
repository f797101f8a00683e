import ./helpers { give, play_freely }
import ./ledger { Hop }
import ./model

// The pull on a frog whose head has `on_head` units, straight below a patch that has `on_patch`.
fn pull_from(on_patch: Int, on_head: Int, distance: F64) -> Pull {
  frog = Frog(:pip, 300.0, :right)
  rod = Rod { center: frog.position(:head) + vec2(126.0, -distance) }
  var ledger = Ledger()
  give(edit ledger, :rod(0), on_patch)
  give(edit ledger, :frog(:pip, :head), on_head)
  pull_on(frog, all_places(rod, [frog]), ledger)
}

test "opposite charges attract, and like charges repel just as hard" {
  // By hand, that's 20,000 × 6 × 2 × 48 / 60³.
  expect pull_from(-6, 2, 48.0).lift().is_near(53.33, 0.01)
  expect pull_from(-6, -2, 48.0).lift().is_near(-53.33, 0.01)
  expect pull_from(-6, 0, 48.0).lift() == 0.0
}

test "well beyond the smear, twice the distance gives a quarter of the pull" {
  expect (pull_from(-6, 2, 400.0).lift() / pull_from(-6, 2, 800.0).lift()).is_near(4.0, 0.05)
}

test "a frog's ends don't pull on each other" {
  frog = Frog(:pip, 300.0, :right)
  var ledger = Ledger()
  ledger.pass(Hop { from: :frog(:pip, :head), to: :frog(:pip, :tail) })
  expect pull_on(frog, all_places(Rod {}, [frog]), ledger) == Pull {}
}

test "the rod's part of the pull is on both ends, and leaves out the pads" {
  frog = Frog(:pip, 700.0, :right)
  places = all_places(Rod { center: vec2(640.0, 450.0) }, [frog])
  var ledger = Ledger()
  give(edit ledger, :rod(7), -6)
  for end in End.all { give(edit ledger, :frog(:pip, end), 2) }
  alone = pull_on(frog, places, ledger).total()
  give(edit ledger, :foil(:low, 0), 9)
  pull = pull_on(frog, places, ledger)
  expect pull.from_rod == alone and pull.total().x < alone.x
}

fn energy_if_moved(take charges: List<model.Charge>, frog: Frog, shift: Vector) -> F64 {
  for edit charge in charges {
    if charge.site is :frog(name, _) and name == frog.name {
      charge.x += shift.x
      charge.y += shift.y
    }
  }

  model.energy(charges)
}

// How much the energy falls for each unit that a frog is moved in a direction.
fn energy_slope(charges: List<model.Charge>, frog: Frog, way: Vector) -> F64 {
  (energy_if_moved(charges, frog, way * -0.005) - energy_if_moved(charges, frog, way * 0.005))
    / 0.01
}

test "in free play, the pull on each frog's card is the slope of the stage's energy" (seed: u64) {
  set_time_limit(300s)
  var ticks = 0
  play_freely(seed, (_, world, _) => {
    ticks += 1
    if ticks % 100 != 1 { return }
    charges = model.charges(world)
    for index, pull in world.pulls() {
      for way in [vec2(1.0, 0.0), vec2(0.0, 1.0)] {
        expect pull.total().dot(way).is_near(energy_slope(charges, world.frogs[index], way), 0.001)
      }
    }
  })
}
