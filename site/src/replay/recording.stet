// The live show, and its last five minutes. A scene for every tick would be far too large. But a
// tick follows from the scene before it and from what a hand has done, so only a few scenes are
// kept, and the rest are worked out again.
import ../rules/frog { Frog }
import ../rules/ledger { Ledger }
import ../rules/lull { Lull }
import ../rules/sites { Name }
import ../rules/stage { Vector }
import ../rules/story { Story }
import ../rules/world { World }
import ./scene { Scene, is_freshened, stepped }

const five_minutes = 5 * 60 * 240

// Going to a moment runs fewer ticks than this.
const reel_ticks = 60

// The parts of the scene that a person has changed between two ticks, as they were left. However
// many moves a pause had, this is all that the next tick needs.
data Changes {
  frogs: List<Frog>? = none,
  lull: Lull? = none,
  ledger: Ledger? = none,
  story: Story? = none,
}

// All that a person or a lesson did between two ticks. Usually that's only to move the hand.
data Input { hand: Vector, changes: Changes? }

fn given(take scene: Scene, input: Input) -> Scene {
  scene.world.hand = input.hand
  changes = input.changes else return scene
  if changes.frogs is some(frogs) { scene.world.frogs = frogs }
  if changes.lull is some(lull) { scene.world.lull = lull }
  if changes.ledger is some(ledger) { scene.world.ledger = ledger }
  if changes.story is some(story) { scene.story = story }
  scene
}

// A scene, and the input to each of the ticks that followed it.
data Reel { start: Scene, inputs: List<Input> = [] }

// A moment is numbered by the ticks that led to it. The first reel has `earliest` in it, and the
// last has `latest`. `events` is in order. `history` is the present as each tick left it, which
// only the proofs keep.
pub type Recording {
  pub readonly present: Scene,
  pub readonly earliest: Int = 0,
  pub readonly latest: Int = 0,
  pub readonly events: List<Int> = [],
  reels: List<Reel>,
  changes: Changes? = none,
  pub readonly kept_ticks: Size,
  pub readonly history: ProofOnly<List<Scene>>,
}
  claim 0 <= @earliest <= @latest and @history.size == @latest + 1
  claim every event in @events { @earliest <= event <= @latest }
  claim every later, event in @events {
    every earlier in 0..later { @events[earlier] < event }
  }
  // What's stored doesn't grow once the kept time is full.
  claim @latest - @earliest <= @kept_ticks
  claim @reels.size == @latest / reel_ticks - @earliest / reel_ticks + 1
  // The reels lead through just the scenes that happened.
  claim every index, reel in @reels {
    retells(reel, @history, (@earliest / reel_ticks + index) * reel_ticks)
  }
  // The next input will have all that has changed since the last tick.
  claim identical(@present, given(@history[@latest], Input {
    hand: @present.world.hand,
    changes: @changes,
  }))

spec fn retells(reel: Reel, history: [Scene], first: Int) -> Bool {
  0 <= first < history.size
    and reel.inputs.size == min(reel_ticks, history.size - 1 - first)
    and identical(reel.start, history[first])
    and every at, input in reel.inputs {
      leads_to(history[first + at], input, history[first + at + 1])
    }
}

spec fn leads_to(before: Scene, input: Input, after: Scene) -> Bool {
  identical(after, stepped(given(before, input)))
}

pub fn Recording.new(world: World, kept_ticks: Size = five_minutes) -> Recording {
  claim result.latest == 0 and identical(result.history, [Scene { world }])
  claim identical(result.present, Scene { world })

  start = Scene { world }
  Recording { present: start, reels: [Reel { start }], kept_ticks, history: proof_only([start]) }
}

pub fn Recording.move_hand(edit self, point: Vector) {
  claim keeps_its_past(old self, self)

  @present.world.hand = point
}

pub fn Recording.carry(edit self, name: Name, point: Vector) {
  claim keeps_its_past(old self, self)

  @present.world.carry(name, point)
  earlier = @changes.take() else Changes {}
  @changes = Changes { ..earlier, frogs: @present.world.frogs, lull: @present.world.lull }
}

pub fn Recording.let_go(edit self) {
  claim keeps_its_past(old self, self)

  @present.world.let_go()
  earlier = @changes.take() else Changes {}
  @changes = Changes { ..earlier, frogs: @present.world.frogs }
}

pub fn Recording.freshen_cloths(edit self) {
  claim is_freshened(old @present, @present)
  claim keeps_its_past(old self, self)

  @present.freshen_cloths()
  earlier = @changes.take() else Changes {}
  @changes = Changes { ..earlier, ledger: @present.world.ledger, story: @present.story }
}

spec fn keeps_its_past(before: Recording, after: Recording) -> Bool {
  identical(after, Recording { ..before, present: after.present, changes: after.changes })
}

// Runs one new tick.
pub fn Recording.step(edit self) {
  // Being recorded makes no difference to a tick.
  claim identical(@present, stepped(old @present))
  claim identical(@history, old @history + [@present])
  claim @earliest == max(old @earliest, @latest - @kept_ticks)

  input = Input { hand: @present.world.hand, changes: @changes.take() }
  @reels[@reels.size - 1].inputs.push(input)
  @latest += 1
  if @present.step() { @events.push(@latest) }
  @history = proof_only(@history + [@present])
  if @latest % reel_ticks == 0 { @reels.push(Reel { start: @present }) }

  if @latest - @earliest <= @kept_ticks { return }
  if @events.first() == @earliest { _ = @events.remove(0) }
  @earliest += 1
  if @earliest % reel_ticks == 0 { _ = @reels.remove(0) }
}

fn Recording.reel_index(self, moment: Int) -> Int { moment / reel_ticks - @earliest / reel_ticks }

// The scene as a tick left it, before any hand moved.
pub fn Recording.scene_at(self, moment: Int) -> Scene {
  require @earliest <= moment <= @latest
  claim identical(result, @history[moment])

  reel = @reels[@reel_index(moment)]
  var scene = copy reel.start
  for at, input in reel.inputs[..moment % reel_ticks] {
    invariant identical(scene, @history[moment - moment % reel_ticks + at])

    scene = stepped(given(scene, input))
  }

  scene
}

// The same as `scene_at(moment + 1)`, but quicker for a caller who has the scene at `moment`.
pub fn Recording.scene_after(self, moment: Int, take scene: Scene) -> Scene {
  require @earliest <= moment < @latest
  proved require identical(scene, @history[moment])
  claim identical(result, @history[moment + 1])

  stepped(given(scene, @reels[@reel_index(moment)].inputs[moment % reel_ticks]))
}

// Makes a moment the present, with the rod left where it is and no frog in a hand.
pub fn Recording.resume_from(edit self, moment: Int) {
  require @earliest <= moment <= @latest
  claim @earliest == old @earliest and @latest == moment
  claim identical(@history, (old @history)[..=moment])
  claim @events == (old @events).filter(event => event <= moment)
  claim is_taken_over((old @history)[moment], @present)

  last = @reel_index(moment)
  @present = @scene_at(moment)
  @history = proof_only(@history[..=moment])
  @reels.truncate(last + 1)
  @reels[last].inputs.truncate(moment % reel_ticks)
  @events.retain(event => event <= moment)
  @latest = moment
  @changes = none
  @move_hand(@present.world.rod.center)
  @let_go()
}

// Whether all that differs is that the hand is at the rod, and any carried frog has been let go.
pub spec fn is_taken_over(before: Scene, after: Scene) -> Bool {
  (was, now) = (before.world, after.world)
  identical(after, Scene { ..before, world: now })
    and identical(now, World { ..was, hand: was.rod.center, frogs: now.frogs })
    and now.frogs.size == was.frogs.size
    and every index, frog in was.frogs {
      identical(
        now.frogs[index],
        if frog.stance is :held { Frog { ..frog, stance: :flying } } else { frog },
      )
    }
}
