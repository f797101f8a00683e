// A static electricity show for a classroom.
import ./controls { Controls }
import ./lessons { Lessons }
import ./readings
import ./replay/scene { Scene }
import ./rules/ledger { Ledger }
import ./rules/world { World }
import ./show
import ./theater { Theater }
import ./timeline { Timeline }

// No handler moves an electron, except by running a tick or hanging up fresh cloths, so the claims
// on those two cover them all.
claim never uses Ledger.pass except [World.step, Scene.freshen_cloths]

view Page() {
  <main class="dark" class.big={show.is_big} on.keydown={controls.press_key(event)}>
    <header>
      <hgroup><h1>"Static Frogs"</h1><p>"A show that works on damp days"</p></hgroup>
      <Controls/>
    </header>
    <div class="show">
      <Theater/>
      <Timeline/>
      if show.is_big {
        <readings.Caption/>
      } else {
        <readings.Frogs/>
        <readings.Totals/>
      }
    </div>
    <aside>
      <Lessons/>
      <readings.Commentary/>
    </aside>
  </main>
}
