// A static electricity show for a classroom.
import ./controls { Controls }
import ./lessons { Lessons }
import ./readings
import ./rules/ledger { Ledger }
import ./rules/world { World }
import ./show
import ./theater { Theater }
import ./timeline { Timeline }

// No handler moves an electron, except by running a tick, so the tick's claims cover them all.
claim never uses Ledger.pass except [World.step]

view Page() {
  <main class="dark" class.big={show.is_big} on.keydown={controls.press_key(event)}>
    <header>
      <hgroup><h1>"Static Frogs"</h1><p>"A show that works on damp days"</p></hgroup>
      <Controls/>
    </header>
    <div class="show">
      <Theater/>
      <Timeline/>
      if show.is_big {
        <readings.Caption/>
      } else {
        <readings.Frogs/>
        <readings.Totals/>
      }
    </div>
    <aside>
      <Lessons/>
      <readings.Commentary/>
    </aside>
  </main>
}
