// A static electricity show for a classroom.
import ./readings
import ./theater { Theater }

view Page() {
  <main class="dark">
    <header><h1>"Static Frogs"</h1></header>
    <Theater/>
    <readings.Totals/>
  </main>
}
