import ./helpers { give, patches, spots, with_each_patch_at }
import ./sites { Name, Spot }

type Units = Int where -48 <= it <= 48

test "charge that's put on one spot of a pad spreads across it" (spot: Spot, units: Units) {
  var ledger = Ledger()
  give(edit ledger, :foil(:low, spot), units)
  _ = settle(edit ledger, Rod {}, [])

  sizes = spots(ledger, :low).map(charge => charge.abs())
  expect ledger.on_pad(:low) == units and sizes.sum() == units.abs()
  expect sizes.all(size => units.abs() / 12 <= size <= units.abs() / 3 + 1)
  expect (sizes[0] - sizes[4]).abs() <= 1
  expect ledger.on_pad(:high) == 0
  expect settle(edit ledger, Rod {}, []).is_empty()
}

test "the rod draws opposite charge to a frog's nearest end" {
  sign = each(-1, 1)
  (x, near, far) = each((520.0, End.head, End.tail), (80.0, End.tail, End.head))
  var ledger = with_each_patch_at(6 * sign)
  _ = settle(edit ledger, Rod { center: vec2(x, 530.0) }, [Frog(:pip, 300.0, :right)])
  expect ledger.at(:frog(:pip, near)) * sign < 0 and ledger.at(:frog(:pip, far)) * sign > 0
  expect ledger.on_frog(:pip) == 0 and ledger.on_rod() == 48 * sign
}

test "the pond drains just the patches that are in it" {
  var ledger = with_each_patch_at(-6)
  _ = settle(edit ledger, Rod { center: vec2(490.0, 581.0) }, [])
  expect patches(ledger) == [-6, -6, -6, -6, -6, -6, 0, 0]
}

test "a pad takes charge from just the patches that lie on it" {
  var ledger = with_each_patch_at(-6)
  _ = settle(edit ledger, Rod { center: vec2(700.0, 501.0) }, [])
  expect patches(ledger)[..6] == [-6; 6]
  expect ledger.on_pad(:low) < -5 and ledger.on_pad(:low) + ledger.on_rod() == -48
}

test "a charged frog is drained by the pond, but not by the bank" (units: Units) {
  for (x, left) in [(700.0, 0), (300.0, units)] {
    var ledger = Ledger()
    give(edit ledger, :frog(:pip, :head), units)
    _ = settle(edit ledger, Rod {}, [Frog(:pip, x, :right)])
    expect ledger.on_frog(:pip) == left and ledger.at(:ground) == -left
  }
}

test "a frog shares its charge with the pad that it sits on" {
  var ledger = Ledger()
  give(edit ledger, :frog(:pip, :head), -12)
  _ = settle(edit ledger, Rod {}, [Frog(:pip, 880.0, :right)])
  expect -12 < ledger.on_pad(:low) < 0 and ledger.on_pad(:low) + ledger.on_frog(:pip) == -12
}

test "two frogs share charge only if they touch" {
  (x, shared) = each((390.0, 4), (400.0, 0))
  var ledger = Ledger()
  give(edit ledger, :frog(:pip, :head), 8)
  _ = settle(edit ledger, Rod {}, [Frog(:pip, 300.0, :right), Frog(:moss, x, :left)])
  expect ledger.on_frog(:moss) == shared
}

test "charge comes to rest, however the frogs are crowded round the pond" (
  spread: [u8; 5],
  units: Units,
) {
  xs = spread.map(number => 400.0 + F64(number *% 53) * 2.9)
  var frogs = Name.all.map(name => Frog(name, xs[Int(name)], :right))
  frogs[0].feet.y = stage.floor
  frogs[0].stance = :sitting(stage.perch_under(frogs[0].feet))
  rod = Rod { center: vec2(xs[4], 420.0) }
  var ledger = with_each_patch_at(-9)
  give(edit ledger, :foil(:low, 0), units)

  for _ in 0..2 { _ = settle(edit ledger, rod, frogs) }
  expect settle(edit ledger, rod, frogs).is_empty()
}

test "no current circles through frogs that are heaped in the pond, or that bridge two in it" {
  apart = each(0.0, 100.0)
  wet = Frog(:bruno, 690.0, :right)
  frogs = [
    wet,
    Frog(:pip, 690.0 + apart, :right),
    Frog(:moss, 690.0, :right),
    Frog { ..wet, name: :lily, stance: :held, feet: vec2(740.0, 590.0) },
  ]
  rod = Rod { center: vec2(560.0, 480.0) }
  var ledger = with_each_patch_at(-9)
  give(edit ledger, :foil(:low, 0), 28)

  for _ in 0..2 { _ = settle(edit ledger, rod, frogs) }
  expect settle(edit ledger, rod, frogs).is_empty()
}
