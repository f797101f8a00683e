import vectors { vec2 }
import ../rules/demo { Experiment }
import ../rules/helpers { give, play_freely, play_lesson, with_rod_at }
import ../rules/ledger { Ledger }
import ../rules/rod { Rod }

// The newest line at each event in so many ticks.
fn Scene.events_within(edit self, ticks: Int) -> List<Text> {
  var lines = List<Text>()
  for _ in 0..ticks {
    if @step() { lines.push(@story.lines.first()?.event.text() else "") }
  }

  lines
}

fn events_of_lesson(experiment: Experiment) -> List<(Text, Text)> {
  var scene = Scene { world: demo.set_for(experiment) }
  var ticks = 0, events = List<(Text, Text)>()
  play_lesson(experiment, hand => {
    scene.world.hand = hand
    ticks += 1
    for line in scene.events_within(1) { events.push(((F64(ticks) / 240.0).to_fixed(2), line)) }
  })

  events
}

test "Leap has four events, and neither the rubbing nor the frogs' touch is one" {
  expect events_of_lesson(:leap) == [
    ("4.26", "Pip rears up, pulled by the charge in its head."),
    ("6.65", "Pip leaps! The pull beats its weight of 20."),
    ("7.56", "Pip clings to the rod."),
    ("8.26", "Pip shoots away! Like charges repel."),
  ]
}

test "Foil has one event" {
  expect events_of_lesson(:foil)
    == [("6.17", "The rod touches a pad, and charge spreads across the foil.")]
}

test "the pond's draining a rod of either sign is an event" {
  var scene = Scene { world: World { ..with_rod_at(650.0, 581.0, each(-2, 2)), frogs: [] } }
  expect scene.events_within(10) == ["The pond drains the patches that touch it."]
}

test "charge that crosses both ways between the rod and a frog is an event, with no line" {
  var scene = Scene { world: with_rod_at(600.0, 300.0, 0) }
  give(edit scene.world.ledger, :rod(3), 4)
  give(edit scene.world.ledger, :rod(4), -4)
  scene.world.carry(:pip, vec2(573.0, 330.0))
  expect scene.events_within(1) == [""]
  expect (scene.world.ledger.at(:rod(3)), scene.world.ledger.at(:rod(4))) == (3, -3)
}

test "slipping off the rod is an event" {
  var scene = Scene { world: with_rod_at(300.0, 482.0, -2) }
  expect scene.events_within(480).last() == "Pip clings to the rod."
  scene.world.ledger = Ledger()
  expect scene.events_within(120) == ["Pip slips off the rod."]
}

test "being pushed off the foil is an event, and taking the foil's charge isn't" {
  var scene = Scene {}
  give(edit scene.world.ledger, :foil(:low, 2), 30)
  expect scene.events_within(120) == ["Lily is pushed off the foil! Like charges repel."]
}

test "a frog that rears twice makes two events, though the commentary has one line" {
  var scene = Scene { world: with_rod_at(300.0, 290.0, -9) }
  for y in [290.0, 15.0, 290.0] {
    scene.world.rod = Rod { center: vec2(if y == 15.0 { 600.0 } else { 300.0 }, y) }
    scene.world.hand = scene.world.rod.center
    expect scene.events_within(480).size == Int(y == 290.0)
  }

  expect scene.story.lines.size == 1
}

fn Scene.charge_cloths(edit self, wool: Int, silk: Int) {
  give(edit @world.ledger, :cloth(:wool), wool)
  give(edit @world.ledger, :cloth(:silk), silk)
}

test "the cloths' charge goes to the ground, and the line says which way the electrons went" {
  (wool, silk, ending) = each(
    (72, 0, "The ground gives them 72 electrons."),
    (28, -27, "The ground gives them 1 electron."),
    (27, -27, "Their charges cancel out."),
    (0, -1, "The ground takes 1 electron from them."),
    (9, -99, "The ground takes 90 electrons from them."),
  )
  var scene = Scene { world: with_rod_at(600.0, 300.0, -2) }
  world = copy scene.world
  scene.charge_cloths(wool, silk)
  scene.freshen_cloths()
  expect scene.world == world
  expect scene.story.lines.map(line => line.event.text())
    == ["Both cloths are fresh again. {ending}"]
}

test "each pair of fresh cloths gets a line, and cloths that are fresh already get none" {
  var scene = Scene {}
  for presses in 1..=3 {
    scene.charge_cloths(3, 0)
    scene.freshen_cloths()
    scene.freshen_cloths()
    expect scene.story.lines.size == presses
  }
}

test "fresh cloths make no difference to the next tick, in free play" (seed: u64) {
  set_time_limit(120s)
  var ticks = 0
  play_freely(seed, (before, after, happened) => {
    ticks += 1
    if ticks % 16 == 0 {
      var scene = Scene { world: before }
      scene.charge_cloths(40, -7)
      scene.freshen_cloths()
      expect scene.world.step() == happened
      expect World { ..scene.world, ledger: after.ledger } == after
    }
  })
}
