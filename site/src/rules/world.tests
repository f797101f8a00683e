import random
import vectors { vec2 }
import ./demo
import ./frog { Facing }
import ./helpers {
  Film, Frame, any_rod_left_low, any_show, each_push_onto_pip, full_rod_over, give, patches,
  play_freely, with_each_patch_at, with_rod_at,
}
import ./sites { Site }

// The ceiling is at 80, and a frog can pass it by one tick's flight.
const highest_feet = 75.0

fn World.run(edit self, seconds: Int) {
  for _ in 0..seconds * 240 { _ = @step() }
}

test "an uncharged rod moves nobody" {
  var world = with_rod_at(300.0, 530.0, 0)
  world.run(2)
  expect world.frogs == World {}.frogs
}

test "frogs on the bank and empty pads keep their charge, however the rod is waved near them" {
  var world = demo.set_for(:foil)
  world.ledger = with_each_patch_at(-2)
  for (site, units) in [
    (Site.frog(:bruno, :head), 3), (:foil(:low, 0), 40), (:foil(:high, 4), -25),
  ] {
    give(edit world.ledger, site, units)
  }

  var film = Film(world)
  for x in [600.0, 1056.0, 144.0] { film.drag_to(x, 380.0, 480) }
  for frame in film.frames {
    expect Name.all.map(name => frame.world.ledger.on_frog(name)) == [3, 0, 0, 0]
    expect Pad.all.map(pad => frame.world.ledger.on_pad(pad)) == [40, -25]
  }
}

test "a full rod of either sign lifts a frog, shares its charge and throws it off" {
  sign = each(-1, 1)
  var world = with_rod_at(300.0, 340.0, 9 * sign)
  var has_clung = false
  for _ in 0..240 * 6 {
    _ = world.step()
    if world.frogs[1].stance is :clinging(_) { has_clung = true } else if has_clung { break }
  }

  expect has_clung and world.frogs[1].stance == :flying
  expect world.ledger.on_frog(:pip) * sign > 5 and world.pulls()[1].lift() < -100.0
  expect patches(world.ledger).count(units => units == 9 * sign) >= 5
}

test "a full rod that's lowered with its tip over Pip's nose stirs him" {
  x = each(190.0, 200.0)
  var film = full_rod_over(x, -1, [(:bruno, 700.0, 566.0), (:moss, 1110.0, 456.0)])
  film.drag_to(x, 480.0, 7 * 240)
  expect film.has_stirred(:pip)
}

test "a full rod that's lowered behind Moss or Bruno stirs him" {
  (name, other, x) = each((Name.moss, Name.bruno, 390.0), (Name.bruno, Name.moss, 200.0))
  var film =
    full_rod_over(x, 1, [(:pip, 1060.0, 456.0), (other, 1140.0, 456.0), (name, 290.0, 566.0)])
  film.drag_to(x, 480.0, 7 * 240)
  expect film.has_stirred(name)
}

test "a full rod that's lowered slowly over any lone frog on the bank stirs it by 480" (seed: u64) {
  set_time_limit(300s)
  var dice = random.new(seed)
  (name, facing) = (Name.all[dice.below(4)], Facing.all[dice.below(2)])
  lone = Frog(name, 60.0 + dice.float() * 440.0, facing)

  // The patches reach 144 to each side, and the rod's center can go no further left than that.
  across = [-144.0, 144.0, dice.float() * 288.0 - 144.0][min(dice.below(8), 2)]
  x = max(lone.center().x + across, 144.0)
  var world = with_rod_at(x, 235.0, [-9, 9][dice.below(2)])
  world.frogs = Name.all.map(other => Frog(other, 860.0 + 92.0 * F64(Int(other)), :left))
  world.frogs[Int(name)] = lone

  var film = Film(world)
  film.drag_to(x, 480.0, 2 * 240 + dice.below(8 * 240))
  expect film.has_stirred(name)
}

test "a frog turns round only on the bank, and only for a rod that's near and well behind it" {
  (x, rod_x, rod_y, facing) = each(
    (290.0, 190.0, 340.0, Facing.left),
    (290.0, 390.0, 340.0, Facing.right),
    (290.0, 280.0, 340.0, Facing.right),
    (290.0, 190.0, 220.0, Facing.right),
    (600.0, 500.0, 340.0, Facing.right),
    (900.0, 800.0, 260.0, Facing.right),
  )
  var world = World { ..with_rod_at(rod_x, rod_y, each(-9, 9)), frogs: [Frog(:bruno, x, :right)] }
  _ = world.step()
  expect world.frogs[0].facing == facing
}

test "a rod that trembles over a frog turns it round once at most" {
  (x, y) = (each(230.0, 260.0, 290.0), each(300.0, 340.0, 380.0))
  var film = Film(World { ..with_rod_at(x, y, -9), frogs: [Frog(:bruno, 290.0, :right)] })
  for shake in 0..20 { film.drag_to(x + [-4.0, 4.0][shake % 2], y, 24) }
  facings = film.frames.map(frame => frame.world.frogs[0].facing)
  expect List.filled_by(facings.size - 1, at => facings[at] != facings[at + 1]).count(it => it) <= 1
}

test "a weak rod has no charge to spare, so a frog goes on clinging" {
  var world = with_rod_at(300.0, 482.0, -2)
  world.run(5)
  expect world.frogs[1].stance is :clinging(_) and world.ledger.on_frog(:pip) == 0
}

test "a full rod that's still up among the cloths lifts nobody" {
  var world = with_rod_at(each(300.0, 800.0, 900.0), 170.0, 9)
  world.run(2)
  expect world.frogs.all(frog => frog.stance is :sitting(_))
}

test "a frog that's dropped on another ends up beside it" {
  var world = World {}
  world.carry(:lily, vec2(290.0, 500.0))
  world.let_go()
  world.run(3)
  expect (world.frogs[3].feet.x - world.frogs[1].feet.x).abs() >= motion.elbow_room
}

test "a frog that's let go with any of its height above a pad ends up on it" (
  across: u8,
  down: u8,
) {
  pad = each(Pad.low, Pad.high)
  var world = demo.set_for(:foil)
  world.carry(:pip, stage.pad_center(pad) + vec2(F64(across % 161) - 80.0, 30.0 - F64(down % 90)))
  world.let_go()
  world.run(1)
  expect world.frogs[1].stance is :sitting(:pad(under)) and under == pad
}

test "a frog that leaps from the pond to a charged pad touches it, and falls back" {
  var film = Film(Film.of_lesson(:foil).now())
  charge = film.now().ledger.on_pad(:high)
  film.drop(:pip, 1060.0, 570.0)
  film.wait(20 * 240)
  expect film.said().has(:leapt(:pip))
  expect film.now().ledger.on_pad(:high) < charge
  expect film.now().frogs[1].stance is :sitting(_)
}

test "a charged frog is drained as soon as a hand stands it in the pond" {
  var world = World {}
  give(edit world.ledger, :frog(:pip, :head), -12)
  world.carry(:pip, vec2(680.0, 620.0))
  world.run(1)
  expect world.ledger.on_frog(:pip) == 0
}

test "a frog in the pond doesn't take the rod's sign under a pad" {
  (name, sign) = (each(Name.bruno, Name.moss), each(-1, 1))
  var film = full_rod_over(900.0, sign, [(:lily, 380.0, 566.0), (name, 890.0, 566.0)])
  film.drag_to(900.0, 450.0, each(1, 4, 8) * 240)
  film.wait(10 * 240)
  totals = film.now().ledger.tally()
  expect film.now().frogs[Int(name)].stance == :sitting(:pond)
  expect film.now().ledger.on_frog(name) * sign <= 0
  expect totals.pads * sign < 0 and totals.rod == 72 * sign and totals.total() == 0
}

test "frogs that touch in the pond don't take the rod's sign, and one takes the other" {
  (pip_x, sign) = (each(60.0, 730.0), each(-1, 1))
  moves = [(Name.moss, 645.0, 566.0), (:bruno, 560.0, 566.0), (Name.pip, pip_x, 566.0)]
  var film = full_rod_over(450.0, sign, moves)
  film.drag_to(450.0, 330.0, each(1, 4) * 240)
  film.wait(10 * 240)
  charges = [Name.bruno, :pip, :moss].map(name => film.now().ledger.on_frog(name) * sign)
  expect charges.all(charge => charge <= 0) and charges.any(charge => charge < 0)
}

test "a lone frog in the pond takes the other sign, and is pulled up" {
  moves = [(Name.moss, 645.0, 566.0), (:bruno, 160.0, 566.0), (:pip, 60.0, 566.0)]
  var film = full_rod_over(450.0, -1, moves)
  film.drag_to(450.0, 330.0, 4 * 240)
  film.wait(10 * 240)
  expect film.now().ledger.on_frog(:moss) == 1
  expect Frame { world: film.now() }.card(:moss).starts_with("up")
}

// Frogs now move, so one may charge a pad and then sink away from it.
test "a full rod that's lowered near any frogs in the pond leaves none of them its sign" (
  seed: u64,
) {
  set_time_limit(300s)
  var dice = random.new(seed)
  (x, sign) = (600.0 + dice.float() * 450.0, [-1, 1][dice.below(2)])
  moves = Name.all.map(
    name => (
      name,
      [x + dice.float() * 400.0 - 200.0, 60.0 + 95.0 * F64(Int(name))][dice.below(2)],
      566.0,
    )
  )
  var film = full_rod_over(x, sign, moves)
  film.drag_to(x, 280.0 + dice.float() * 190.0, 240 + dice.below(480))
  film.wait(3 * 240)
  if film.now().ledger.on_rod() != 72 * sign { return }
  for frog in film.now().frogs {
    if frog.stance == :sitting(:pond) { expect film.now().ledger.on_frog(frog.name) * sign <= 0 }
  }
}

test "a rod that's lifted to the top of the stage doesn't carry a frog out of sight" {
  var world = with_rod_at(600.0, 300.0, -3)
  give(edit world.ledger, :frog(:pip, :head), 12)
  var film = Film(world)
  film.drop(:pip, each(430.0, 600.0, 750.0), 360.0)
  film.wait(120)
  expect film.said().has(:clung(:pip))
  film.drag_to(600.0, 0.0, 240)
  film.wait(120)
  for frame in film.frames { expect frame.world.frogs[1].feet.y >= highest_feet }
}

test "a rod that's pushed down onto the frogs holds none that it repels" {
  for frame in each_push_onto_pip().frames {
    for frog in frame.world.frogs {
      if frog.stance is :clinging(_) { expect frame.draws_in(frog) }
    }
  }
}

test "a rod that's pushed down onto the frogs has no card call its force a pull or a push" {
  for frame in each_push_onto_pip().frames {
    for name in Name.all {
      expect not frame.card(name).contains("pull") and not frame.card(name).contains("push")
    }
  }
}

test "in any show, a frog clings only while it's drawn toward the rod and held up" (seed: u64) {
  set_time_limit(300s)
  for frame in any_show(seed).frames {
    for index, frog in frame.world.frogs {
      if frog.stance is not :clinging(_) { continue }
      expect frame.draws_in(frog) and frame.world.pulls()[index].lift() > frog.weight()
    }
  }
}

test "in any show, a frog whose raised end isn't pulled upward is flat in two seconds" (seed: u64) {
  set_time_limit(300s)
  film = any_show(seed)
  for name in Name.all { expect film.longest_idle_tilt(name) <= 2 * 240 }
}

test "in any show, a frog starts to cling to a still rod twice at most in five seconds" (
  seed: u64,
) {
  set_time_limit(300s)
  film = any_show(seed)
  for name in Name.all { expect film.most_clings(name, within: 5 * 240) <= 2 }
}

// A frog may still sink to the ground once, which turns it by less than one radian.
test "once a low rod has been left for ten seconds, no card flickers and no frog rocks" (
  seed: u64,
) {
  set_time_limit(300s)
  film = any_rod_left_low(seed)
  from = film.last_stir() + 10 * 240
  if from >= film.frames.size { return }
  for name in Name.all {
    expect film.most_changes(name, from) <= 2
    expect film.distance_turned(name, from) <= 1.0
  }
}

type Move = wave(x: u8, y: u8) | drop(name: Name, x: u8, y: u8)
type Moves = List<Move> where it.size <= 6

// The products wrap, so that the small numbers that are drawn most often reach the whole stage.
fn point_for(x: u8, y: u8) -> Vector {
  vec2(F64(x *% 53) * 5.0 - 40.0, stage.height - F64(y *% 29) * 2.8)
}

test "in any show, frogs stay on the stage and rise only when pulled harder than their weight" (
  moves: Moves,
) {
  set_time_limit(120s)
  var world = World { ledger: with_each_patch_at(-9) }
  for move in moves {
    match move {
      :wave(x, y) => world.hand = point_for(x, y)
      :drop(name, x, y) => world.carry(name, point_for(x, y))
    }

    world.let_go()
    for _ in 0..200 {
      before = copy world.frogs
      pulls = world.step().pulls
      for index, frog in world.frogs {
        expect 0.0 < frog.feet.x < stage.width and 0.0 < frog.feet.y <= stage.floor
        was_coasting = before[index].velocity.y < 0.0
        if frog.feet.y < before[index].feet.y and not was_coasting {
          expect pulls[index].lift() > frog.weight()
        }
      }
    }
  }
}

test "in free play, the rod and the frogs stay on the stage" (seed: u64) {
  set_time_limit(300s)
  play_freely(seed, (_, world, _) => {
    expect 144.0 <= world.rod.center.x <= 1056.0 and 15.0 <= world.rod.center.y <= 581.0
    for frog in world.frogs {
      expect 60.0 <= frog.feet.x <= 1140.0 and highest_feet <= frog.feet.y <= stage.floor
      expect frog.center().y > 0.0
    }
  })
}

test "in free play, a frog gains upward speed only when it's pulled harder than its weight" (
  seed: u64,
) {
  set_time_limit(300s)
  play_freely(seed, (before, after, happened) => {
    for index, frog in after.frogs {
      if happened.pulls[index].lift() > frog.weight() { continue }
      earlier = before.frogs[index]
      coasting = min(earlier.velocity.y, 0.0)
      expect frog.velocity.y >= coasting and frog.feet.y >= earlier.feet.y + coasting * tick
    }
  })
}

// Neighbors can nudge a frog just past an edge, by less than one unit, until the next tick.
test "in free play, a frog that sits on a pad, the pond or the bank is really there" (seed: u64) {
  set_time_limit(300s)
  play_freely(seed, (_, world, _) => {
    for frog in world.frogs {
      :sitting(perch) = frog.stance else continue
      (left, right, top) = match perch {
        :bank => (0.0, 500.0, 596.0)
        :pond => (500.0, 1200.0, 596.0)
        :pad(:low) => (820.0, 980.0, 516.0)
        :pad(:high) => (1030.0, 1190.0, 486.0)
      }

      expect left - 1.0 < frog.feet.x < right + 1.0 and frog.feet.y == top
    }
  })
}
