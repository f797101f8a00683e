// The buttons above the stage, each of which has a key too.
import icons { Icon }
import widgets/shortcuts
import widgets/tooltips
import ./show

table Control | label: Str | key_name: Str | tip: Str {
  marks       | "Marks"    | "m"           | "A plus or minus mark for each unit of charge"
  forces      | "Forces"   | "f"           | "Each frog's electric force in yellow, and its weight in white"
  field       | "Field"    | "e"           | "The way that a plus charge would be pushed, leaving out the cloths"
  slow        | "Slow"     | "s"           | "A quarter of the speed"
  pause       | "Pause"    | "p"           | "Stop time, even in mid-leap"
  big         | "Big"      | "b"           | "Give the whole window to the stage"
  reset       | "Reset"    | "r"           | "Put everything back, with no charge"
}

live commands = Control.all.map(control => shortcuts.Command {
  id: control,
  label: control.label,
  keys: control.key_name,
})

var listener = shortcuts.Listener()

pub fn press_key(event: KeyEvent) {
  if not event.repeat and @listener.press(event, @commands) is some(control) { run(control) }
}

fn run(control: Control) {
  match control {
    :marks => show.toggle_marks()
    :forces => show.toggle_forces()
    :field => show.toggle_field()
    :slow => show.toggle_slow()
    :pause => show.toggle_pause()
    :big => show.toggle_big()
    :reset => show.reset()
  }
}

pub view Controls() {
  <div class="controls" role="group" aria-label="Controls">
    <Button control={:marks} is_on={show.aids.marks}><Icon name={icons.diff}/></Button>
    <Button control={:forces} is_on={show.aids.forces}><Icon name={icons.arrow_up_down}/></Button>
    <Button control={:field} is_on={show.aids.field}><Icon name={icons.radar}/></Button>
    <Button control={:slow} is_on={show.is_slow}><Icon name={icons.snail}/></Button>
    <Button control={:pause} is_on={show.is_paused}><Icon name={icons.pause}/></Button>
    <Button control={:big} is_on={show.is_big}><Icon name={icons.presentation}/></Button>
    <Button control={:reset}><Icon name={icons.rotate_ccw}/></Button>
    <tooltips.Tooltips/>
  </div>
}

view Button(control: Control, is_on: Bool? = none, children: view()) {
  <button
    aria-pressed={is_on}
    data-tip={control.tip}
    data-tip-keys={control.key_name.upper_ascii()}
    on.click={run(control)}
  >
    children()
    {control.label}
  </button>
}
