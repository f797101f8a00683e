// A static electricity show for a classroom.
import ./controls { Controls }
import ./readings
import ./theater { Theater }

view Page() {
  <main class="dark" on.keydown={controls.press_key(event)}>
    <header><h1>"Static Frogs"</h1><Controls/></header>
    <Theater/>
    <readings.Totals/>
  </main>
}
