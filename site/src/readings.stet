// The figures and the commentary beside the stage.
import ./paint/frogs { tissue }
import ./rules/sites { Name }
import ./rules/wording { contest, signed }
import ./show

// The force at the far end of every frog's gauge.
const full_gauge = 60.0

pub view Totals() {
  live tally = show.world.ledger.tally()

  <dl class="totals" aria-label="Units of charge">
    <Total label="Wool" units={@tally.wool}/>
    <Total label="Silk" units={@tally.silk}/>
    <Total label="Rod" units={@tally.rod}/>
    <Total label="Frogs" units={@tally.frogs}/>
    <Total label="Pads" units={@tally.pads}/>
    <Total label="Ground" units={@tally.ground}/>
    <Total label="Total" units={@tally.total()}/>
  </dl>
}

view Total(label: Str, units: Int) {
  <div><dt>{label}</dt><dd><Charge units={units}/></dd></div>
}

view Charge(units: Int) {
  <b class="charge" class.plus={units > 0} class.minus={units < 0}>{signed(units)}</b>
}

pub view Frogs() {
  live pulls = show.world.pulls()

  <ul class="frogs" aria-label="Frogs">
    for index, frog in show.world.frogs key index {
      <FrogCard
        name={frog.name}
        doing={wording.doing(frog, show.world.rod)}
        units={show.world.ledger.on_frog(frog.name)}
        lift={@pulls[index].lift()}
      />
    }
  </ul>
}

view FrogCard(name: Name, doing: Str, units: Int, lift: F64) {
  <li>
    <p>
      <strong style.color={tissue(name).light}>{name.label}</strong>
      <span class="doing">{doing}</span>
      <Charge units={units}/>
    </p>
    <div class="gauge" class.lifting={lift > F64(name.weight)} aria-hidden="true">
      <div class="pull" style.width="{along_gauge(lift)}%"></div>
      <div class="weight" style.left="{along_gauge(F64(name.weight))}%"></div>
    </div>
    <p class="contest">{contest(lift, name.weight)}</p>
  </li>
}

fn along_gauge(force: F64) -> F64 { (force / full_gauge * 100.0).clamp(0.0, 100.0).round_to(1) }

// The latest few lines of the commentary, in the order that they happened.
pub view Caption() {
  live latest = show.story.lines[..min(show.story.lines.size, 2)].reversed()

  <p class="caption" role="status">{@latest.map(line => line.event.text()).join(" ")}</p>
}

pub view Commentary() {
  <section class="commentary">
    <h2>"What just happened"</h2>
    if show.story.lines.is_empty() {
      <p>"Nothing yet. Everything starts with no charge."</p>
      <p>
        "You can drag the frogs about too. The arrow keys move the rod, once you've clicked the stage."
      </p>
    }
    <ol role="log">
      for line in show.story.lines { <li>{line.event.text()}</li> }
    </ol>
  </section>
}
