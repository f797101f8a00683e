// The buttons above the stage and by the timeline, each of which has a key too.
import icons { Icon }
import widgets/shortcuts
import widgets/tooltips
import ./show

table Control    | label: Str       | key_name: Str | tip: Str {
  marks          | "Marks"          | "m"           | "A plus or minus mark for each unit of charge"
  forces         | "Forces"         | "f"           | "Each frog's electric force in yellow, and its weight in white"
  field          | "Field"          | "e"           | "The way that a plus charge would be pushed, leaving out the cloths"
  slow           | "Slow"           | "s"           | "A quarter of the speed"
  pause          | "Pause"          | "p"           | "Stop time, even in mid-leap"
  big            | "Big"            | "b"           | "Give the whole window to the stage"
  fresh_cloths   | "Fresh cloths"   | "c"           | "Send the wool's and the silk's charge to the ground"
  reset          | "Reset"          | "r"           | "Put everything back, with no charge"
  previous_event | "Previous event" | "["           | "Back to the last mark on the timeline"
  step_back      | "Step back"      | ","           | "Back by one tick, of 240 a second"
  step_on        | "Step on"        | "."           | "On by one tick, of 240 a second"
  next_event     | "Next event"     | "]"           | "On to the next mark on the timeline"
  now            | "Now"            | "n"           | "Return to the present"
  try_from_here  | "Try from here"  | "t"           | "Take over at this moment, and drop all that came later"
}

live commands = Control.all.map(control => shortcuts.Command {
  id: control,
  label: control.label,
  keys: control.key_name,
})

var listener = shortcuts.Listener()

pub fn press_key(event: KeyEvent) {
  control = @listener.press(event, @commands) else return
  may_repeat = control is :step_back | :step_on
  if is_enabled(control) and (may_repeat or not event.repeat) { run(control) }
}

fn is_enabled(control: Control) -> Bool {
  match control {
    :fresh_cloths => show.player.can_freshen_cloths()
    :previous_event => show.player.previous_event() is not none
    :step_back => show.player.moment() > show.player.recording.earliest
    :next_event => show.player.next_event() is not none
    :now | :try_from_here => show.is_replaying
    else => true
  }
}

fn run(control: Control) {
  match control {
    :marks => show.toggle_marks()
    :forces => show.toggle_forces()
    :field => show.toggle_field()
    :slow => show.toggle_slow()
    :pause => show.toggle_pause()
    :big => show.toggle_big()
    :fresh_cloths => show.freshen_cloths()
    :reset => show.reset()
    :previous_event => if show.player.previous_event() is some(moment) { show.go_to(moment) }
    :step_back => show.go_to(show.player.moment() - 1)
    :step_on => show.step_on()
    :next_event => if show.player.next_event() is some(moment) { show.go_to(moment) }
    :now => show.return_to_present()
    :try_from_here => show.try_from_here()
  }
}

pub view Controls() {
  <div class="controls" role="group" aria-label="Controls">
    <Button control={:marks} is_on={show.aids.marks}><Icon name={icons.diff}/></Button>
    <Button control={:forces} is_on={show.aids.forces}><Icon name={icons.arrow_up_down}/></Button>
    <Button control={:field} is_on={show.aids.field}><Icon name={icons.radar}/></Button>
    <Button control={:slow} is_on={show.is_slow}><Icon name={icons.snail}/></Button>
    <Button control={:pause} is_on={show.is_paused}><Icon name={icons.pause}/></Button>
    <Button control={:big} is_on={show.is_big}><Icon name={icons.presentation}/></Button>
    <FreshClothsButton/>
    <Button control={:reset}><Icon name={icons.rotate_ccw}/></Button>
    <tooltips.Tooltips/>
  </div>
}

pub view ReplayControls() {
  <div class="replay-controls" role="group" aria-label="Replay controls">
    <Button control={:previous_event}><Icon name={icons.skip_back}/></Button>
    <Button control={:step_back}><Icon name={icons.chevron_left}/></Button>
    <Button control={:step_on}><Icon name={icons.chevron_right}/></Button>
    <Button control={:next_event}><Icon name={icons.skip_forward}/></Button>
    <Button control={:now}><Icon name={icons.arrow_right_to_line}/></Button>
    <Button control={:try_from_here}><Icon name={icons.split}/></Button>
  </div>
}

// This one button can be pressed without letting go of the rod or a frog.
view FreshClothsButton() {
  <Button
    control={:fresh_cloths}
    // If the stage lost the focus, the keys would let go of what they're holding.
    on.pointerdown={event.prevent_default()}
    // While one finger is holding something, another's tap makes no click.
    on.pointerup={if event.touch and show.is_dragging { run(:fresh_cloths) }}
  >
    <Icon name={icons.sparkles}/>
  </Button>
}

view Button(control: Control, is_on: Bool? = none, children: view(), ...button) {
  <button
    aria-pressed={is_on}
    disabled={not is_enabled(control)}
    data-tip={control.tip}
    data-tip-keys={control.key_name.upper_ascii()}
    on.click={run(control)}
    ...
  >
    children()
    {control.label}
  </button>
}
