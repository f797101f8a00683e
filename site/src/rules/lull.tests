import vectors { vec2 }
import ./frog { Facing }
import ./helpers { Film, give, with_rod_at }

// The rod is too high to make Pip rear.
fn after_a_lull() -> Film {
  var film = Film(with_rod_at(330.0, 130.0, -9))
  film.wait(6 * 240)
  expect film.now().lull.has_begun() and film.said().is_empty()
  film
}

test "frogs that have settled rear again as soon as the rod is lowered" {
  var film = after_a_lull()
  film.drag_to(330.0, 305.0, 240)
  film.wait(240)
  expect film.said() == [:reared(:pip, :head)]
}

test "a lull ends when the rod is nudged, a frog is moved, or a frog has a new charge" {
  var world = after_a_lull().now()
  match each(0..3) {
    0 => world.hand += vec2(1.0, 0.0)
    1 => {
      world.carry(:moss, vec2(420.0, 566.0))
      world.let_go()
    }
    else => give(edit world.ledger, :frog(:bruno, :head), -1)
  }

  _ = world.step()
  expect not world.lull.has_begun()
}

test "there's no lull while a frog is in a hand, however still" {
  var world = after_a_lull().now()
  world.carry(:moss, vec2(700.0, 300.0))
  var film = Film(world)
  film.wait(6 * 240)
  expect not film.now().lull.has_begun()
}

test "an electron that only goes to and fro doesn't put off a lull" {
  var ledger = Ledger(), lull = Lull(Rod {})
  for tick in 0..6 * 240 {
    give(edit ledger, :frog(:pip, :head), [1, -1][tick % 2])
    lull.observe([Frog(:pip, 700.0, :right)], ledger, Rod {})
  }

  expect lull.has_begun()
}

test "in a lull, a frog doesn't turn round for a rod that's behind it" {
  var world = with_rod_at(190.0, 340.0, 0)
  for _ in 0..6 * 240 { _ = world.step() }
  for patch in 0..8 { give(edit world.ledger, :rod(patch), -9) }
  (nudge, facing) = each((0.0, Facing.right), (1.0, Facing.left))
  world.hand.x += nudge
  for _ in 0..2 { _ = world.step() }
  expect world.frogs[1].facing == facing
}
