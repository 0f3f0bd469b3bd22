// A Roof of Petals: cut petals for a column of ants to carry through the rain.
import ./views/scene { Scene }

view Page() {
  <main class="light">
    <header>
      <h1>"A Roof of Petals"</h1>
    </header>
    <Scene/>
  </main>
}
