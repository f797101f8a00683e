// The live show, and its last five minutes. A scene for every tick would be far too large. But a
// tick follows from the scene before it and from what a hand has done, so only a few scenes are
// kept, and the rest are worked out again.
import ../rules/frog { Frog }
import ../rules/lull { Lull }
import ../rules/sites { Name }
import ../rules/stage { Vector }
import ../rules/world { World }
import ./scene { Scene }

const five_minutes = 5 * 60 * 240

// Going to a moment runs fewer ticks than this.
const reel_ticks = 60

// How carrying frogs and letting them go has left them. However many moves a pause had, this is all
// that the next tick needs.
data Handling { frogs: List<Frog>, lull: Lull }

// All that a person or a lesson did between two ticks.
data Input { hand: Vector, handling: Handling? }

// A scene, and the input to each of the ticks that followed it.
data Reel { start: Scene, inputs: List<Input> = [] }

// A moment is numbered by the ticks that led to it. The first reel has `earliest` in it, and the
// last has `latest`. `events` is in order.
pub type Recording {
  pub readonly present: Scene,
  pub readonly earliest: Int = 0,
  pub readonly latest: Int = 0,
  pub readonly events: List<Int> = [],
  reels: List<Reel>,
  was_handled: Bool = false,
  kept_ticks: Int,
}

pub fn Recording.new(world: World, kept_ticks: Int = five_minutes) -> Recording {
  start = Scene { world }
  Recording { present: start, reels: [Reel { start }], kept_ticks }
}

pub fn Recording.move_hand(edit self, point: Vector) { @present.world.hand = point }

pub fn Recording.carry(edit self, name: Name, point: Vector) {
  @present.world.carry(name, point)
  @was_handled = true
}

pub fn Recording.let_go(edit self) {
  @present.world.let_go()
  @was_handled = true
}

// Runs one new tick.
pub fn Recording.step(edit self) {
  @reels[@reels.size - 1].inputs.push(input_to(@present.world, @was_handled))
  @was_handled = false
  @latest += 1
  if @present.step() { @events.push(@latest) }
  if @latest % reel_ticks == 0 { @reels.push(Reel { start: @present }) }

  if @latest - @earliest <= @kept_ticks { return }
  if @events.first() == @earliest { _ = @events.remove(0) }
  @earliest += 1
  if @earliest % reel_ticks == 0 { _ = @reels.remove(0) }
}

fn input_to(world: World, was_handled: Bool) -> Input {
  handling = if was_handled { Handling { frogs: world.frogs, lull: world.lull } } else { none }
  Input { hand: world.hand, handling }
}

fn replayed(take scene: Scene, input: Input) -> Scene {
  scene.world.hand = input.hand
  if input.handling is some(handling) {
    scene.world.frogs = handling.frogs
    scene.world.lull = handling.lull
  }

  _ = scene.step()
  scene
}

fn Recording.reel_index(self, moment: Int) -> Int { moment / reel_ticks - @earliest / reel_ticks }

// The scene as a tick left it, before any hand moved.
pub fn Recording.scene_at(self, moment: Int) -> Scene {
  require @earliest <= moment <= @latest

  reel = @reels[@reel_index(moment)]
  var scene = copy reel.start
  for input in reel.inputs[..moment % reel_ticks] { scene = replayed(scene, input) }
  scene
}

// The same as `scene_at(moment + 1)`, but quicker for a caller who has the scene at `moment`.
pub fn Recording.scene_after(self, moment: Int, take scene: Scene) -> Scene {
  require @earliest <= moment < @latest

  replayed(scene, @reels[@reel_index(moment)].inputs[moment % reel_ticks])
}

// Makes a moment the present, with the rod left where it is and no frog in a hand.
pub fn Recording.resume_from(edit self, moment: Int) {
  require @earliest <= moment <= @latest

  @present = @scene_at(moment)
  last = @reel_index(moment)
  @reels.truncate(last + 1)
  @reels[last].inputs.truncate(moment % reel_ticks)
  @events.retain(event => event <= moment)
  @latest = moment
  @move_hand(@present.world.rod.center)
  @let_go()
}
