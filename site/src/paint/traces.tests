test "an electron is drawn going the way that it hopped, and then fades" {
  world = World {}
  var traces = Traces {}
  head = world.frogs[1].position(:head)
  hops = [Hop { from: :cloth(:wool), to: :rod(0) }, Hop { from: :frog(:pip, :head), to: :ground }]
  traces.observe(world.frogs, world, hops)
  expect traces.all.map(item => item.shape)
    == [:electron(vec2(474.0, 80.0), vec2(474.0, 130.0)), :electron(head, vec2(head.x, 636.0))]

  for _ in 0..120 { traces.observe(world.frogs, world, []) }
  expect traces.all.is_empty()
}

test "a frog that's dropped in the pond leaves a path and one splash" {
  var world = World {}, traces = Traces {}
  world.carry(:pip, vec2(680.0, 466.0))
  world.let_go()
  for _ in 0..300 {
    before = copy world.frogs
    hops = world.step().hops
    traces.observe(before, world, hops)
  }

  expect traces.all.count(item => item.shape is :dot(:pip, _)) == 7
  expect traces.all.count(item => item.shape is :splash(_)) == 1
}
