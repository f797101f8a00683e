test "each total counts its own sites, up to the first and the last of them" {
  var ledger = Ledger()
  for _ in 0..9 { ledger.pass(Hop { from: :cloth(:wool), to: :rod(0) }) }
  for _ in 0..2 { ledger.pass(Hop { from: :rod(7), to: :cloth(:silk) }) }
  for _ in 0..3 { ledger.pass(Hop { from: :rod(0), to: :foil(:low, 0) }) }
  for _ in 0..4 {
    ledger.pass(Hop { from: :foil(:high, 4), to: :frog(:bruno, :head) })
  }

  ledger.pass(Hop { from: :frog(:lily, :tail), to: :ground })

  expect ledger.tally() == Tally { wool: 9, silk: -2, rod: -4, frogs: -3, pads: 1, ground: -1 }
  expect Pad.all.map(pad => ledger.on_pad(pad)) == [-3, 4]
  expect Name.all.map(name => ledger.on_frog(name)) == [-4, 0, 0, 1]
}

test "a site's charge is the electrons that left it, less those that came" (
  hops: List<Hop>,
  site: Site,
) {
  var ledger = Ledger()
  for hop in hops { ledger.pass(hop) }
  expect ledger.at(site) == hops.count(hop => hop.from == site) - hops.count(hop => hop.to == site)
}
