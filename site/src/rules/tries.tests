import ./helpers { Film, give, with_rod_at }

// Pip is put against a weak rod by hand. Returns whether he then clings.
fn offer_pip(edit film: Film) -> Bool {
  film.drop(:pip, 300.0, 330.0)
  film.wait(60)
  film.now().frogs[1].stance is :clinging(_)
}

fn after_two_tries() -> Film {
  var film = Film(with_rod_at(300.0, 290.0, -3))
  for _ in 0..2 { expect offer_pip(edit film) }
  film
}

test "a frog gets no third try at a rod that only trembles, however long it flutters there" {
  var film = after_two_tries()
  film.drag_to(each(302.0, 303.9), 290.0, 60)
  expect not offer_pip(edit film)
  film.wait(12 * 240)
  expect film.said().count(event => event == :clung(:pip)) == 2
}

test "a frog may cling again once the rod has moved" {
  var film = after_two_tries()
  film.drag_to(each(304.5, 310.0), 290.0, 60)
  expect offer_pip(edit film)
}

test "a frog may cling again once its charge has changed" {
  var world = after_two_tries().now()
  give(edit world.ledger, :frog(:pip, :head), 1)
  var film = Film(world)
  expect offer_pip(edit film)
}

test "a frog may cling again after five seconds' rest" {
  (seconds, clings) = each((4, false), (5, true))
  var film = after_two_tries()
  film.wait(seconds * 240)
  expect offer_pip(edit film) == clings
}
