import vectors { vec2 }
import ./helpers { each_push_onto_pip, with_each_patch_at }
import ./rod { Rod }
import ./world { World }

test "a leap is told in order, with the electrons going the right way for the rod's sign" {
  (units, verb, way) = each((-9, "takes", "from"), (9, "gives", "to"))
  hand = vec2(300.0, 340.0)
  var world = World { ledger: with_each_patch_at(units), rod: Rod { center: hand }, hand }
  var story = Story {}
  while story.lines.size < 5 {
    before = copy world.frogs
    tick = world.step()
    story.observe(before, world.frogs, tick)
  }

  expect story.lines.reversed().map(line => line.event.text()) == [
    "Pip rears up, pulled by the charge in its head.",
    "Pip leaps! The pull beats its weight of 20.",
    "Pip clings to the rod.",
    "Pip {verb} {72 - world.ledger.on_rod().abs()} electrons {way} the rod.",
    "Pip shoots away! Like charges repel.",
  ]
}

test "rubbing on and on is told once, and only the latest lines are kept" {
  var story = Story {}
  for _ in 0..20 { story.tell(:rubbed(:wool)) }
  expect story.lines.size == 1
  for gained in 1..=20 { story.tell(:shared(:pip, gained)) }
  expect story.lines.map(line => line.number) == [21, 20, 19, 18, 17, 16]
}

test "when the flow to the ground turns round, the commentary gives the way that it went last" {
  var story = Story {}
  for event in [
    Event.gave_to_ground(:lily), :rubbed(:wool), :took_from_ground(:lily), :gave_to_ground(:lily),
  ] {
    story.tell(event)
  }

  expect story.lines.map(line => line.event) == [:gave_to_ground(:lily), :rubbed(:wool)]
}

test "a frog that picks up charge from its pad is told of" {
  hand = vec2(900.0, 260.0)
  var world = World { ledger: with_each_patch_at(-9), rod: Rod { center: hand }, hand }
  tick = world.step()
  expect events_in(World {}.frogs, world.frogs, tick).has(:traded_with_foil(:lily))
  expect world.ledger.on_frog(:lily) > 0
}

test "a rod that's pushed down onto the frogs isn't said to repel one before they've shared charge" {
  said = each_push_onto_pip().said()
  expect said.any(event => event is :shared(:pip, _))
  for index, event in said {
    if event is :thrown(name) {
      expect said[..index].any(earlier => earlier is :shared(taker, _) and taker == name)
    }
  }
}
