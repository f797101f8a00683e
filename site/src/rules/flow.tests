import random
import vectors { vec2 }
import ./drain { touching }
import ./frog { Facing, Grip, Stance }
import ./helpers { give, patches, play_freely, spots, with_each_patch_at }
import ./links { link_between }
import ./model
import ./sites { End, Name, Pad, Spot, patch_count }
import ./stage
import ./world { World }

type Units = Int where -48 <= it <= 48

test "charge that's put on one spot of a pad spreads across it" (spot: Spot, units: Units) {
  (pad, other_pad) = each((Pad.low, Pad.high), (Pad.high, Pad.low))
  var ledger = Ledger()
  give(edit ledger, :foil(pad, spot), units)
  _ = settle(edit ledger, Rod {}, [])

  sizes = spots(ledger, pad).map(charge => charge.abs())
  expect ledger.on_pad(pad) == units and sizes.sum() == units.abs()
  expect sizes.all(size => units.abs() / 12 <= size <= units.abs() / 3 + 1)
  expect (sizes[0] - sizes[4]).abs() <= 1
  expect ledger.on_pad(other_pad) == 0
  expect settle(edit ledger, Rod {}, []).is_empty()
}

test "charge spreads across both pads, beside a charged rod and each other" (
  spot: Spot,
  on_low: Units,
  on_high: Units,
) {
  rod = Rod { center: vec2(each(720.0, 1005.0, 1056.0), 440.0) }
  var ledger = with_each_patch_at(each(-9, 9))
  give(edit ledger, :foil(:low, spot), on_low)
  give(edit ledger, :foil(:high, spot), on_high)
  _ = settle(edit ledger, rod, [])

  expect Pad.all.map(pad => ledger.on_pad(pad)) == [on_low, on_high]
  for pad in Pad.all {
    expect model.is_spread(World { ledger, rod, frogs: [] }, pad)
  }
}

test "the rod draws opposite charge to a pad's nearest edge, until it's taken away" {
  (pad, sign) = (each(Pad.low, Pad.high), each(-1, 1))
  var ledger = with_each_patch_at(9 * sign)
  _ = settle(edit ledger, Rod { center: stage.pad_center(pad) - vec2(220.0, 40.0) }, [])
  expect spots(ledger, pad)[0] * sign < 0 and spots(ledger, pad)[4] * sign > 0
  expect ledger.on_pad(pad) == 0

  _ = settle(edit ledger, Rod { center: vec2(144.0, 15.0) }, [])
  expect spots(ledger, pad) == [0; 5]
}

// A tick in which 40 electrons move can run out of rounds, and leave the rest to the next one.
test "in free play, charge that's still spreading after a busy tick has spread after the next" (
  seed: u64,
) {
  set_time_limit(300s)
  var was_spread = true, ticks = 0
  play_freely(seed, (_, world, happened) => {
    // The model is slow, so it's asked of only some of the ticks in which nothing moves.
    ticks += 1
    if was_spread and happened.hops.is_empty() and ticks % 50 != 0 { return }
    is_spread = Pad.all.all(pad => model.is_spread(world, pad))
    expect is_spread or (was_spread and happened.hops.size >= 40)
    was_spread = is_spread
  })
}

test "the rod draws opposite charge to a frog's nearest end" {
  sign = each(-1, 1)
  (x, near, far) = each((520.0, End.head, End.tail), (80.0, End.tail, End.head))
  var ledger = with_each_patch_at(6 * sign)
  _ = settle(edit ledger, Rod { center: vec2(x, 530.0) }, [Frog(:pip, 300.0, :right)])
  expect ledger.at(:frog(:pip, near)) * sign < 0 and ledger.at(:frog(:pip, far)) * sign > 0
  expect ledger.on_frog(:pip) == 0 and ledger.on_rod() == 48 * sign
}

test "the pond drains just the patches that are in it" {
  var ledger = with_each_patch_at(-6)
  _ = settle(edit ledger, Rod { center: vec2(430.0, 581.0) }, [])
  expect patches(ledger) == [-6, -6, -6, -6, -6, -6, 0, 0]
}

test "a pad takes charge from just the patches that lie on it" {
  var ledger = with_each_patch_at(-6)
  _ = settle(edit ledger, Rod { center: vec2(720.0, 501.0) }, [])
  expect patches(ledger)[..6] == [-6; 6]
  expect ledger.on_pad(:low) < -5 and ledger.on_pad(:low) + ledger.on_rod() == -48
}

test "a charged frog is drained by the pond, but not by the bank" (units: Units) {
  for (x, left) in [(700.0, 0), (300.0, units)] {
    var ledger = Ledger()
    give(edit ledger, :frog(:pip, :head), units)
    _ = settle(edit ledger, Rod {}, [Frog(:pip, x, :right)])
    expect ledger.on_frog(:pip) == left and ledger.at(:ground) == -left
  }
}

test "a frog shares its charge with the pad that it sits on" {
  (pad, x) = each((Pad.low, 900.0), (Pad.high, 1110.0))
  var ledger = Ledger()
  give(edit ledger, :frog(:pip, :head), -12)
  _ = settle(edit ledger, Rod {}, [Frog(:pip, x, :right)])
  expect -12 < ledger.on_pad(pad) < 0 and ledger.on_pad(pad) + ledger.on_frog(:pip) == -12
}

test "charge enters a pad at the spot that the patch lies on" {
  (pad, spot) = (each(Pad.low, Pad.high), each(0..5))
  var ledger = Ledger()
  give(edit ledger, :rod(7), -9)
  hops = settle(edit ledger, Rod { center: stage.spot_position(pad, spot) - vec2(126.0, 15.0) }, [])
  expect hops[0] == Hop { from: :rod(7), to: :foil(pad, spot) }
}

test "charge runs along a frog, whatever it's doing" {
  grip = Grip { end: :head, offset: vec2(0.0, 0.0) }
  stance = each(Stance.sitting(:bank), :flying, :held, :clinging(grip))
  var ledger = Ledger()
  give(edit ledger, :frog(:pip, each(End.head, End.tail)), 8)
  _ = settle(edit ledger, Rod {}, [Frog { ..Frog(:pip, 300.0, :right), stance }])
  expect End.all.map(end => ledger.at(:frog(:pip, end))) == [4, 4]
}

test "a frog that isn't sitting shares its charge with just the foil or water that it touches" (
  seed: u64,
) {
  var dice = random.new(seed)
  stances = [Stance.flying, :held, :clinging(Grip { end: :head, offset: vec2(0.0, 0.0) })]
  for _ in 0..20 {
    // Its feet are level with either pad or the pond, or anywhere near them.
    heights = [486.0, 516.0, 596.0, 470.0 + dice.float() * 126.0]
    frog = Frog {
      name: :pip,
      facing: Facing.all[dice.below(2)],
      stance: stances[dice.below(3)],
      feet: vec2(440.0 + dice.float() * 700.0, heights[dice.below(4)]),
      tilt: dice.float() * 6.0 - 3.0,
    }

    var ledger = Ledger()
    give(edit ledger, :frog(:pip, :head), [-24, 24][dice.below(2)])
    _ = settle(edit ledger, Rod {}, [frog])
    if frog.feet.x >= 500.0 and frog.feet.y == 596.0 {
      expect ledger.on_frog(:pip) == 0
    } else {
      expect ledger.at(:ground).abs() == 24
      for pad in Pad.all {
        expect (ledger.on_pad(pad) != 0) == model.touches_pad(frog, pad)
      }
    }
  }
}

test "two frogs share charge only if they touch" {
  (x, shared) = each((390.0, 4), (400.0, 0))
  var ledger = Ledger()
  give(edit ledger, :frog(:pip, :head), 8)
  _ = settle(edit ledger, Rod {}, [Frog(:pip, 300.0, :right), Frog(:moss, x, :left)])
  expect ledger.on_frog(:moss) == shared
}

// One tick may run out of rounds, so charge has two to settle in. A third must then move nothing.
fn comes_to_rest(edit ledger: Ledger, rod: Rod, frogs: [Frog]) -> Bool {
  for _ in 0..2 { _ = settle(edit ledger, rod, frogs) }
  settle(edit ledger, rod, frogs).is_empty()
}

test "charge comes to rest, however the frogs are crowded round the pond" (
  spread: [u8; 5],
  units: Units,
) {
  xs = spread.map(number => 400.0 + F64(number *% 53) * 2.9)
  var frogs = Name.all.map(name => Frog(name, xs[Int(name)], :right))
  frogs[0].feet.y = stage.floor
  frogs[0].stance = :sitting(stage.perch_under(frogs[0].feet))
  rod = Rod { center: vec2(xs[4], 420.0) }
  var ledger = with_each_patch_at(-9)
  give(edit ledger, :foil(:low, 0), units)

  expect comes_to_rest(edit ledger, rod, frogs)
}

test "no current circles through frogs that are heaped in the pond, or that bridge two in it" {
  apart = each(0.0, 100.0)
  wet = Frog(:bruno, 690.0, :right)
  frogs = [
    wet,
    Frog(:pip, 690.0 + apart, :right),
    Frog(:moss, 690.0, :right),
    Frog { ..wet, name: :lily, stance: :held, feet: vec2(740.0, 590.0) },
  ]
  rod = Rod { center: vec2(560.0, 480.0) }
  var ledger = with_each_patch_at(-9)
  give(edit ledger, :foil(:low, 0), 28)

  expect comes_to_rest(edit ledger, rod, frogs)
}

test "a frog drains through one in the pond, even while two others touch across the shore" {
  wet = Frog(:moss, 740.0, :right)
  frogs = [
    Frog(:bruno, each(100.0, 450.0), :right),
    Frog(:pip, 540.0, :left),
    wet,
    Frog { ..wet, name: :lily, stance: :held, feet: vec2(740.0, 570.0) },
  ]
  var ledger = Ledger()
  give(edit ledger, :frog(:lily, :head), 12)
  _ = settle(edit ledger, Rod {}, frogs)

  // One unit is too few to make a voltage that would move it.
  expect ledger.on_frog(:lily) == 1
}

test "no current circles through a pad whose frogs each touch one that rears in the pond" {
  rearing = Frog { ..Frog(:bruno, 800.0, :right), tilt: 0.95 }
  frogs = [
    rearing,
    Frog(:pip, 820.0, :right),
    Frog { ..rearing, name: :moss, facing: :left, feet: vec2(1000.0, stage.floor) },
    Frog(:lily, 980.0, :left),
  ]
  expect link_between(frogs[0], frogs[1]) is not none
  expect link_between(frogs[2], frogs[3]) is not none
  rod = Rod { center: vec2(660.0, 560.0) }
  var ledger = with_each_patch_at(each(-9, 9))

  expect comes_to_rest(edit ledger, rod, frogs)
}

test "charge comes to rest in any heap of wet and dry frogs" (spread: [u8; 4], are_wet: [Bool; 4]) {
  frogs = Name.all.map(name => {
    frog = Frog(name, 620.0 + F64(spread[Int(name)] *% 53) * 0.7, :right)
    if are_wet[Int(name)] {
      frog
    } else {
      Frog { ..frog, stance: :flying, feet: frog.feet - vec2(0.0, 9.0) }
    }
  })

  rod = Rod { center: vec2(480.0, 500.0) }
  var ledger = with_each_patch_at(each(-9, 9))

  expect comes_to_rest(edit ledger, rod, frogs)
}

test "charge comes to rest when frogs that rear in the pond reach a pad" (spread: [u8; 4]) {
  frogs = Name.all.map(name => Frog {
    name,
    facing: :right,
    stance: :sitting(:pond),
    feet: vec2(780.0 + F64(spread[Int(name)] *% 53), stage.floor),
    tilt: 0.95,
  })

  rod = Rod { center: vec2(660.0, 560.0) }
  var ledger = with_each_patch_at(each(-9, 9))

  expect comes_to_rest(edit ledger, rod, frogs)
}

// Most of the frogs are in the pond, flat or rearing, and near enough to touch each other or a pad.
// The rest are on whatever is highest there, or are held just above the water.
fn any_crowd(edit dice: random.Rng) -> List<Frog> {
  middle = 560.0 + dice.float() * 500.0
  Name.all.map(name => {
    x = min(middle + dice.float() * 300.0 - 150.0, 1140.0)
    frog = Frog(name, x, Facing.all[dice.below(2)])
    (feet, tilt) = (vec2(x, stage.floor), [0.0, 0.95, dice.float() * 1.9 - 0.95][dice.below(3)])
    match dice.below(6) {
      0 => frog
      1 => Frog { ..frog, stance: :held, feet: feet - vec2(0.0, 30.0) }
      else => Frog { ..frog, stance: :sitting(stage.perch_under(feet)), feet, tilt }
    }
  })
}

test "wherever a rod of one sign is held, charge comes to rest and no wet frog has that sign" (
  seed: u64,
) {
  set_time_limit(300s)
  var dice = random.new(seed)
  (frogs, sign, is_full) = (any_crowd(edit dice), [-1, 1][dice.below(2)], dice.below(2) == 0)
  var ledger = Ledger()
  for patch in 0..patch_count {
    give(edit ledger, :rod(patch), sign * (if is_full { 9 } else { dice.below(10) }))
  }

  for _ in 0..20 {
    rod = Rod { center: vec2(300.0 + dice.float() * 756.0, 580.0 - dice.float() * 400.0) }
    if List.filled_by(patch_count, patch => touching(rod, patch, frogs)).any(it => it is not none) {
      continue
    }

    expect comes_to_rest(edit ledger, rod, frogs)
    for frog in frogs {
      if frog.stance == :sitting(:pond) { expect ledger.on_frog(frog.name) * sign <= 0 }
    }
  }
}

test "a pad with a charge of its own acts on a wet frog under it, while the rod is weak or far" {
  (sign, on_patch) = (each(-1, 1), each(0, 1, 9))
  frog = Frog { ..Frog(:moss, 700.0, :right), feet: vec2(890.0, stage.floor) }
  var ledger = with_each_patch_at(on_patch * sign)
  give(edit ledger, :foil(:low, 2), -24 * sign)
  _ = settle(edit ledger, Rod {}, [frog])
  expect ledger.on_frog(:moss) * sign > 0
}
