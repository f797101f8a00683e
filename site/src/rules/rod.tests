import ./helpers { patches }

// Returns how many strokes the move took.
fn Rod.go_to(edit self, x: F64, y: F64) -> Int {
  var strokes = 0
  for _ in 0..480 { strokes += Int(@follow(vec2(x, y), 1.0 / 240.0)) }
  strokes
}

test "wool makes only the patches that it covers negative, and no more than full" {
  var ledger = Ledger()
  for _ in 0..12 { _ = Rod { center: vec2(400.0, 130.0) }.rub(edit ledger) }
  expect patches(ledger) == [-9, -9, -9, 0, 0, 0, 0, 0]
  expect ledger.tally().wool == 27
}

test "silk makes the other end positive, beside what the wool left" {
  var ledger = Ledger()
  _ = Rod { center: vec2(400.0, 130.0) }.rub(edit ledger)
  for _ in 0..2 { _ = Rod { center: vec2(750.0, 130.0) }.rub(edit ledger) }
  expect patches(ledger) == [-1, -1, -1, 0, 0, 0, 2, 2]
  expect ledger.tally().silk == -4
}

test "a rod that's waved below a cloth isn't rubbed" {
  var ledger = Ledger()
  expect Rod { center: vec2(300.0, 230.0) }.rub(edit ledger).is_empty()
}

test "strokes go by distance, so a rod that's held still makes none" {
  var rod = Rod {}
  expect rod.go_to(600.0, 130.0) == 0
  expect rod.go_to(400.0, 130.0) == 4
}

test "the rod stops on a pad, which only the patches above it touch" {
  var rod = Rod {}
  _ = rod.go_to(720.0, 900.0)
  expect rod.center.y == 501.0
  expect rod.rests_on(5) is none
  expect rod.rests_on(6) == some(:pad(:low)) and rod.rests_on(7) == some(:pad(:low))
}

test "the rod can lie across the shore, and climbs a pad that's in its way" {
  var rod = Rod {}
  _ = rod.go_to(500.0, 900.0)
  expect rod.rests_on(3) is some(:bank) and rod.rests_on(4) is some(:pond)
  _ = rod.go_to(5000.0, 900.0)
  expect rod.center.x.is_near(1056.0, 0.1) and rod.center.y == 471.0
}

fn lies_wholly_in_pond(rod: Rod) -> Bool {
  rod.center.x - half_length >= stage.shore
    and List.filled_by(patch_count, patch => rod.rests_on(patch)).all(on => on is some(:pond))
}

test "somewhere, the whole rod can be lowered into the pond and slid 30 units along it" {
  var places = 0
  for x in 144..=1056 by 2 {
    var rod = Rod { center: vec2(F64(x), 400.0) }
    _ = rod.go_to(F64(x), 900.0)
    if not lies_wholly_in_pond(rod) { continue }
    _ = rod.go_to(F64(x) + 30.0, 900.0)
    if lies_wholly_in_pond(rod) and rod.center.x.is_near(F64(x) + 30.0, 0.01) { places += 1 }
  }

  expect places > 0
}
