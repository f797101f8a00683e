import ./frog { Facing }

fn upward(head: F64, tail: F64) -> Pull {
  Pull { head: vec2(0.0, -head), tail: vec2(0.0, -tail), from_rod: vec2(0.0, -head - tail) }
}

fn after(take frog: Frog, pull: Pull, seconds: Int = 1, rod: Rod = Rod {}) -> Frog {
  for _ in 0..seconds * 240 { advance(edit frog, pull, rod) }
  frog
}

const pip = Frog(:pip, 300.0, :right)

test "a pull that only equals the weight doesn't lift a frog, and a little more does" {
  expect after(pip, upward(10.0, 10.0)) == pip
  expect after(pip, upward(10.5, 10.0)).feet.y < stage.floor
}

test "a pull that lifts the lightest frog leaves the heaviest on the bank" {
  expect after(pip, upward(15.0, 15.0)).stance == :flying
  expect after(Frog(:bruno, 300.0, :right), upward(15.0, 15.0)).stance == :sitting(:bank)
}

test "the end that's pulled rears up, whichever way the frog faces, and sinks back after" {
  sitting = Frog(:pip, 300.0, each(:left, :right))
  (end, pull) = each((End.head, upward(14.0, -5.0)), (End.tail, upward(-5.0, 14.0)))
  reared = after(sitting, pull)
  expect reared.stance == :sitting(:bank) and reared.feet == sitting.feet
  expect reared.position(end).y < sitting.position(end).y - 25.0
  expect after(reared, Pull {}, seconds: 2).tilt == 0.0
}

test "whatever pushes it sideways, a frog is flat in two seconds unless its raised end is held up" (
  lean: i8,
  whirl: i8,
  sideways: i16,
) {
  (x, facing, share) = (each(60.0, 300.0, 1140.0), each(Facing.left, :right), each(-2.0, 0.0, 0.1))
  var frog = Frog { ..Frog(:bruno, x, facing), tilt: F64(lean) / 41.0, spin: F64(whirl) / 9.2 }
  force = vec2(F64(sideways), -share * frog.weight())
  frog.feet.y = stage.floor
  frog.stance = :sitting(stage.perch_under(frog.feet))
  expect after(frog, Pull { head: force, tail: force }, seconds: 2).tilt == 0.0
}

test "in a lull, a raised end stays where it is while it's held up, and otherwise sinks" {
  (on_head, tilt) = each((14.0, 0.5), (9.0, 0.0))
  var frog = Frog { ..pip, tilt: 0.5, spin: 3.0 }
  for _ in 0..480 {
    advance(edit frog, upward(on_head, -5.0), Rod {}, in_lull: true)
  }

  expect frog.tilt == tilt
}

test "in a lull, a frog glides on, but not once it has stopped or reached the rod" {
  (speed, rod_y, glides) = each((20.0, 130.0, true), (0.0, 130.0, false), (20.0, 350.0, false))
  var frog = Frog { ..pip, stance: :flying, feet: vec2(300.0, 400.0), velocity: vec2(speed, 0.0) }
  pull = Pull { ..upward(10.0, 10.0), tail: vec2(5.0, -10.0) }
  for _ in 0..240 {
    advance(edit frog, pull, Rod { center: vec2(300.0, rod_y) }, in_lull: true)
  }

  expect (frog.feet.x > 300.0) == glides and frog.feet.y == 400.0
}

test "in a lull, a frog clings as it reaches the rod, but not if it's already lying against it" {
  (feet_y, clings) = each((440.0, true), (400.0, false))
  var frog = Frog { ..pip, stance: :flying, feet: vec2(300.0, feet_y) }
  for _ in 0..240 {
    advance(edit frog, upward(15.0, 15.0), Rod { center: vec2(300.0, 335.0) }, in_lull: true)
  }

  expect (frog.stance is :clinging(_)) == clings
}

test "a frog that's pushed off a pad falls in the pond" {
  pushed = after(Frog(:lily, 840.0, :left), Pull { head: vec2(-24.0, 0.0) })
  expect after(pushed, Pull {}, seconds: 2).stance == :sitting(:pond)
}

test "a frog clings to the rod and goes where it goes, until the pull fades" {
  pull = upward(90.0, -20.0)
  clinging = after(pip, pull, rod: Rod { center: vec2(300.0, 400.0) })
  expect clinging.stance is :clinging(Grip { end: :head, .. })

  moved = Rod { center: vec2(350.0, 300.0) }
  carried = after(clinging, pull, rod: moved)
  expect (carried.position(:head) - clinging.position(:head) - vec2(50.0, -100.0)).length() < 2.0
  expect after(carried, upward(5.0, 5.0), seconds: 5, rod: moved).stance is :sitting(_)
}

test "a frog that has lost its pull isn't carried up with the rod" {
  var frog = after(pip, upward(90.0, -20.0), rod: Rod { center: vec2(300.0, 400.0) })
  feet = frog.feet
  advance(edit frog, Pull {}, Rod { center: vec2(300.0, 390.0) })
  expect frog.stance == :flying and frog.feet == feet
}

test "a frog doesn't cling to a rod that pushes it up, or that something else presses it against" {
  (above, from_rod, clings) = each((30.0, -90.0, true), (-30.0, -90.0, false), (30.0, 5.0, false))
  var frog = Frog { ..pip, stance: :flying, feet: vec2(300.0, 400.0) }
  rod = Rod { center: frog.center() - vec2(0.0, above) }
  advance(edit frog, Pull { ..upward(45.0, 45.0), from_rod: vec2(0.0, from_rod) }, rod)
  expect frog.end_touching(rod) is not none and (frog.stance is :clinging(_)) == clings
}

test "no push takes a frog off the stage" (x: i16, y: i16) {
  pushed = after(pip, Pull { head: vec2(F64(x), F64(y)) }, seconds: 2)
  expect 60.0 <= pushed.feet.x <= 1140.0 and 0.0 < pushed.feet.y <= stage.floor
}
