// All that the class is shown of one moment, and how one moment leads to the next.
import ../paint/traces { Traces }
import ../rules/sites { Site }
import ../rules/story { Event, Story }
import ../rules/world { World }

pub data Scene { world: World = World {}, story: Story = Story {}, traces: Traces = Traces {} }

// Runs a tick, and returns whether it's an event for the timeline to mark.
pub fn Scene.step(edit self) -> Bool {
  before = copy @world.frogs
  happened = @world.step()
  told = @story.observe(before, @world, happened)
  @traces.observe(before, @world, happened.hops)

  // The hops are asked, since the commentary says nothing of electrons that cross both ways alike.
  told.any(is_movement) or happened.hops.any(hop => hop.drains_rod())
}

pub fn stepped(take scene: Scene) -> Scene {
  _ = scene.step()
  scene
}

// The cloths' charge goes to the ground, so that the total stays zero.
pub fn Scene.freshen_cloths(edit self) {
  claim is_freshened(old self, self)

  if not @world.ledger.has_charged_cloth() { return }
  @story.tell(:freshened(@world.ledger.at(:cloth(:wool)) + @world.ledger.at(:cloth(:silk))))
  @world.ledger.ground_cloth(:wool)
  @world.ledger.ground_cloth(:silk)
}

pub spec fn is_freshened(before: Scene, after: Scene) -> Bool {
  (was, now) = (before.world.ledger, after.world.ledger)
  (wool, silk) = (was.at(:cloth(:wool)), was.at(:cloth(:silk)))

  // Neither cloth has any charge, the ground has what they had, and no other charge has changed.
  is_grounded = every site: Site {
    now.at(site) == match site {
      :cloth(_) => 0
      :ground => was.at(site) + wool + silk
      :rod(_) | :foil(_, _) | :frog(_, _) => was.at(site)
    }
  }

  // Nothing has moved, changed its speed or left the hand.
  is_still = identical(after.world, World { ..before.world, ledger: now })
    and identical(after.traces, before.traces)

  // There's one new line, above the five that were newest.
  (earlier, lines) = (before.story.lines, after.story.lines)
  is_told = lines.first()?.event is some(:freshened(gained))
    and gained == wool + silk
    and identical(lines[1..], earlier[..min(earlier.size, 5)])

  is_grounded
    and is_still
    and if wool == 0 and silk == 0 { identical(after, before) } else { is_told }
}

fn is_movement(event: Event) -> Bool {
  event is :reared(_, _) | :leapt(_) | :clung(_) | :thrown(_) | :dropped(_) | :pushed_off(_, _)
}
