// The state of the show, and everything that a person can do to it.
import vectors { vec2 }
import ./paint/picture { Aids }
import ./replay/player { Player }
import ./replay/recording { Recording }
import ./rules/demo { Demo, Experiment, set_for }
import ./rules/motion { tick }
import ./rules/sites { Name }
import ./rules/stage { Vector }
import ./rules/world { World }

const key_speed = 380.0
const enough_for_a_leap = 45

// A press this near the rod takes hold of it there. One further off calls the rod over, except in a
// pause, when a teacher may only be pointing.
const rod_reach = 70.0

pub var player = Player(Recording(World {}))
pub live is_replaying = @player.is_replaying()

// These are of the moment that's shown.
pub live world = @player.scene().world
pub live story = @player.scene().story
pub live traces = @player.scene().traces

pub var aids = Aids {}
pub var is_slow = false
pub var is_paused = false
pub var is_big = false

var playing: Demo? = none
pub live is_demonstrating = @playing is not none

// What a newcomer should do next, until a frog has leapt or clung to the rod.
pub live hint: Text? = if @is_demonstrating or @is_replaying or @story.has_leap_or_cling {
  none
} else {
  next_step()
}

// Whether someone has tried to move the rod or a frog, since last going to a moment.
var was_refused = false
pub live wants_to_take_over = @is_replaying and @was_refused

fn next_step() -> Text {
  if @world.ledger.on_rod().abs() < enough_for_a_leap {
    "Drag the rod to and fro across a cloth"
  } else {
    "Now lower it slowly over a frog"
  }
}

// Time that has passed, but is too short for a tick.
var spare_seconds = 0.0

type Held = rod(offset: Vector) | frog(name: Name, offset: Vector)

// What one pointer, or the keyboard, is holding. Until a pointer lets go, nothing else takes hold.
type Grasp = pointer(id: Int, held: Held) | keys(Name)
var grasp: Grasp? = none
pub live is_dragging = @grasp is some(:pointer(_, _))

pub table Arrow | key_name: Str | across: F64 | down: F64 {
  left          | "ArrowLeft"   | -1.0        | 0.0
  right         | "ArrowRight"  | 1.0         | 0.0
  upward        | "ArrowUp"     | 0.0         | -0.5
  downward      | "ArrowDown"   | 0.0         | 0.5
}

var arrows = Set<Arrow>()

pub fn advance(seconds: F64) {
  carry_by_keys(seconds)
  if @is_paused { return }
  @spare_seconds += if @is_slow { seconds / 4.0 } else { seconds }
  while @spare_seconds >= tick {
    @spare_seconds -= tick
    step()
  }
}

fn step() {
  if not @player.is_replaying() {
    follow_demo()
    steer()
  }

  @player.step()
}

// The timeline and its four buttons do this first.
pub fn halt() {
  @is_paused = true
  release_keys()
  end_grasp()
}

pub fn go_to(moment: Int) {
  halt()
  @player.go_to(moment)
  @was_refused = false
}

pub fn step_on() {
  halt()
  step()
}

pub fn return_to_present() { @player.go_to(@player.recording.latest) }

pub fn try_from_here() {
  stop_demo()
  @player.try_from_here()
}

// Nothing may be moved in a replay, so the stage says how to take over.
fn refuse_hand() { @was_refused = true }

pub fn toggle_marks() { @aids.marks = not @aids.marks }
pub fn toggle_forces() { @aids.forces = not @aids.forces }
pub fn toggle_field() { @aids.field = not @aids.field }
pub fn toggle_big() { @is_big = not @is_big }
pub fn toggle_slow() { @is_slow = not @is_slow }
pub fn toggle_pause() { @is_paused = not @is_paused }

pub fn freshen_cloths() { @player.freshen_cloths() }

pub fn reset() { start_over(World {}, none) }
pub fn start_demo(experiment: Experiment) { start_over(set_for(experiment), Demo(experiment)) }

fn start_over(start: World, lesson: Demo?) {
  @player = Player(Recording(start))
  @playing = lesson
  @grasp = none
  @is_paused = false
}

pub fn stop_demo() { @playing = none }

// In a replay, stopping the lesson isn't enough to take over, and the stage says so.
pub fn take_over() {
  stop_demo()
  if @is_replaying { refuse_hand() }
}

fn follow_demo() {
  var hand: Vector? = none
  if edit @playing is some(current) { hand = current.next_hand() }
  if hand is some(point) { @player.move_hand(point) } else { stop_demo() }
}

fn key_velocity() -> Vector {
  var heading = vec2(0.0, 0.0)
  for arrow in @arrows { heading += vec2(arrow.across, arrow.down) }
  heading * key_speed
}

fn steer() {
  if @arrows.is_empty() or @grasp is some(:keys(_)) { return }
  @player.move_hand(@world.rod.hand_for(key_velocity()))
}

// Like a pointer, the keys carry a frog at full speed while the show is slowed or paused.
fn carry_by_keys(seconds: F64) {
  some(:keys(name)) = @grasp else return
  @player.carry(name, @world.frogs[Int(name)].handhold() + key_velocity() * seconds)
}

// A frog's key picks it up, and a second press lets it go.
pub fn press_frog_key(name: Name) {
  if @is_replaying { return refuse_hand() }
  if @grasp is some(:pointer(_, _)) { return }
  was_held = @grasp is some(:keys(held)) and held == name
  drop_by_key()
  if was_held { return }
  stop_demo()
  @grasp = :keys(name)
  carry_by_keys(0.0)
}

pub fn drop_by_key() {
  if @grasp is some(:keys(_)) { end_grasp() }
}

pub fn press_arrow(arrow: Arrow) {
  if @is_replaying { return refuse_hand() }
  stop_demo()
  @arrows.add(arrow)
}

pub fn release_arrow(arrow: Arrow) { @arrows.swap_remove(arrow) }

pub fn release_keys() {
  @arrows = Set<Arrow>()
  drop_by_key()
}

pub fn grab(pointer: Int, point: Vector) {
  if @is_replaying { return refuse_hand() }
  if @grasp is some(:pointer(other, _)) and other != pointer { return }
  held = within_reach(point)
  if held is none and @is_paused { return }
  stop_demo()
  @player.let_go()
  @grasp = :pointer(pointer, held else :rod(vec2(0.0, 0.0)))
  drag(pointer, point)
}

fn within_reach(point: Vector) -> Held? {
  gap = @world.rod.gap_to(point)
  if gap > 0.0 and @world.frog_at(point) is some(frog) {
    return :frog(frog.name, frog.handhold() - point)
  }

  if gap <= rod_reach { :rod(@world.rod.center - point) } else { none }
}

pub fn drag(pointer: Int, point: Vector) {
  some(:pointer(id, held)) = @grasp else return
  if id != pointer { return }
  match held {
    :rod(offset) => @player.move_hand(point + offset)
    :frog(name, offset) => @player.carry(name, point + offset)
  }
}

pub fn let_go(pointer: Int) {
  if @grasp is some(:pointer(id, _)) and id == pointer { end_grasp() }
}

fn end_grasp() {
  @grasp = none
  @player.let_go()
}
