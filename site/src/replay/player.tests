import ../rules/helpers { give }
import ../rules/sites { Cloth }
import ../rules/story { Line }
import ../rules/world { World }
import ./actions { Action, about_to_leap, point, record_lesson }

// The slow model, which keeps a whole scene for every moment.
data Model {
  scenes: List<Scene>,
  present: Scene,
  events: List<Int> = [],
  earliest: Int = 0,
  shown: Int = 0,
}

fn Model.is_live(self) -> Bool { @shown == @scenes.size - 1 }

fn Model.step(edit self, kept_ticks: Int) {
  if @is_live() {
    if @present.step() { @events.push(@scenes.size) }
    @scenes.push(@present)
    @earliest = max(@earliest, @scenes.size - 1 - kept_ticks)
  }

  @shown += 1
}

fn Model.try_from_here(edit self) {
  @scenes.truncate(@shown + 1)
  @events.retain(event => event <= @shown)
  @present = @scenes[@shown]
  @present.world.hand = @present.world.rod.center
  for edit frog in @present.world.frogs {
    if frog.stance is :held { frog.stance = :flying }
  }
}

fn Model.on_cloths(self) -> List<Int> {
  Cloth.all.map(cloth => @present.world.ledger.at(:cloth(cloth)))
}

fn Model.can_freshen_cloths(self) -> Bool { @is_live() and @on_cloths() != [0, 0] }

fn Model.freshen_cloths(edit self) {
  charges = @on_cloths()
  for index, cloth in Cloth.all {
    give(edit @present.world.ledger, :cloth(cloth), -charges[index])
  }

  number = (@present.story.lines.first()?.number else 0) + 1
  @present.story.lines.insert(0, Line { number, event: :freshened(charges.sum()) })
  @present.story.lines.truncate(6)
}

type Actions = List<Action> where it.size <= 16

test "a player agrees with a list of every scene" (actions: Actions, kept: u8) {
  start = Scene { world: about_to_leap() }
  var player = Player(Recording(start.world, kept_ticks: Int(kept)))
  var model = Model { scenes: [start], present: start }
  for action in [Action.play(130)] + actions {
    match action {
      :hand(x, y) => {
        player.move_hand(point(x, y))
        if model.is_live() { model.present.world.hand = point(x, y) }
      }
      :carry(name, x, y) => {
        player.carry(name, point(x, y))
        if model.is_live() { model.present.world.carry(name, point(x, y)) }
      }
      :let_go => {
        player.let_go()
        if model.is_live() { model.present.world.let_go() }
      }
      :freshen_cloths => {
        player.freshen_cloths()
        if model.can_freshen_cloths() { model.freshen_cloths() }
      }
      :play(ticks) => for _ in 0..ticks {
        player.step()
        model.step(Int(kept))
      }
      :go_back(ticks) => {
        model.shown = max(model.shown - ticks, model.earliest)
        player.go_to(model.shown)
      }
      :now => {
        model.shown = model.scenes.size - 1
        player.go_to(model.shown)
      }
      :try_from_here => {
        player.try_from_here()
        if not model.is_live() { model.try_from_here() }
      }
    }

    expect (player.moment(), player.is_replaying()) == (model.shown, not model.is_live())
    expect player.scene() == if model.is_live() { model.present } else { model.scenes[model.shown] }
    expect player.recording.present == model.present
    expect player.can_freshen_cloths() == model.can_freshen_cloths()
    expect (player.recording.earliest, player.recording.latest)
      == (model.earliest, model.scenes.size - 1)
    events = model.events.filter(event => event >= model.earliest)
    expect player.recording.events == events
    expect player.previous_event() == events.filter(event => event < model.shown).max()
    expect player.next_event() == events.filter(event => event > model.shown).min()
  }
}

// Goes back to each moment in turn, and then plays them all again.
fn expect_same_again(take player: Player, seen: [Scene]) {
  for moment in reverse 0..seen.size {
    player.go_to(moment)
    expect player.scene() == seen[moment]
  }

  for scene in seen[1..] {
    expect player.is_replaying()
    player.step()
    expect player.scene() == scene
  }

  expect not player.is_replaying()
}

test "Leap is the same at every tick, whether it's live, played again or gone back to" {
  set_time_limit(120s)
  (player, seen) = record_lesson(:leap)
  expect_same_again(player, seen)
}

test "the rod stays where it's shown, wherever it was going" (path: [(u8, u8); 3], back: u8) {
  var player = Player(Recording(World {}))
  for (x, y) in path {
    player.move_hand(point(x, y))
    for _ in 0..90 { player.step() }
  }

  player.go_to(player.moment() - 1 - back)
  shown_at = player.scene().world.rod.center
  player.try_from_here()
  for _ in 0..60 { player.step() }
  expect player.scene().world.rod.center == shown_at
}

test "a replay has the cloths fresh from the tick after each press, at a reel's edges too" {
  set_time_limit(120s)
  presses = [119, 240, 301, 1200]
  (player, seen) = record_lesson(:rub, presses)
  for moment in presses {
    expect seen[moment].world.ledger.has_charged_cloth()
    expect not seen[moment + 1].world.ledger.has_charged_cloth()
  }

  expect_same_again(player, seen)
}

test "Try from here drops a later press of Fresh cloths, even one that no tick has followed" {
  var (player, seen) = record_lesson(:rub)
  player.freshen_cloths()
  player.go_to(1450)
  player.try_from_here()
  for _ in 0..2 { player.step() }
  player.go_to(1451)
  expect player.scene().world.ledger == seen[1450].world.ledger
  expect player.scene().story == seen[1450].story
}
