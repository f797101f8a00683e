// The figures under the stage.
import ./rules/wording { signed }
import ./show

pub view Totals() {
  live tally = show.world.ledger.tally()

  <dl class="totals" aria-label="Units of charge">
    <Total label="Wool" units={@tally.wool}/>
    <Total label="Silk" units={@tally.silk}/>
    <Total label="Rod" units={@tally.rod}/>
    <Total label="Frogs" units={@tally.frogs}/>
    <Total label="Pads" units={@tally.pads}/>
    <Total label="Ground" units={@tally.ground}/>
    <Total label="Total" units={@tally.total()}/>
  </dl>
}

view Total(label: Str, units: Int) {
  <div><dt>{label}</dt><dd><Charge units={units}/></dd></div>
}

view Charge(units: Int) {
  <b class="charge" class.plus={units > 0} class.minus={units < 0}>{signed(units)}</b>
}
