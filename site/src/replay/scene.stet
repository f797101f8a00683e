// All that the class is shown of one moment, and how one moment leads to the next.
import ../paint/traces { Traces }
import ../rules/ledger { Hop }
import ../rules/story { Event, Story }
import ../rules/world { World }

pub data Scene { world: World = World {}, story: Story = Story {}, traces: Traces = Traces {} }

// Runs a tick, and returns whether it's an event for the timeline to mark.
pub fn Scene.step(edit self) -> Bool {
  before = copy @world.frogs
  happened = @world.step()
  told = @story.observe(before, @world, happened)
  @traces.observe(before, @world, happened.hops)
  told.any(is_movement) or happened.hops.any(is_off_rod)
}

pub fn stepped(take scene: Scene) -> Scene {
  _ = scene.step()
  scene
}

// The cloths' charge goes to the ground, so that the total stays zero.
pub fn Scene.freshen_cloths(edit self) {
  if not @world.ledger.has_charged_cloth() { return }
  @story.tell_of_fresh_cloths(@world.ledger.at(:cloth(:wool)) + @world.ledger.at(:cloth(:silk)))
  @world.ledger.ground_cloth(:wool)
  @world.ledger.ground_cloth(:silk)
}

fn is_movement(event: Event) -> Bool {
  event is :reared(_, _) | :leapt(_) | :clung(_) | :thrown(_) | :dropped(_) | :pushed_off(_, _)
}

// The hops are asked, since the commentary says nothing of electrons that cross both ways alike.
fn is_off_rod(hop: Hop) -> Bool {
  (hop.from is :rod(_) and hop.to.conducts()) or (hop.to is :rod(_) and hop.from.conducts())
}
