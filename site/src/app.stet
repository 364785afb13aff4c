import ./counters { Clock, Ledger, Supplies, Till }
import ./game
import ./stage { Stage }

view Page() {
  <main class="dark">
    <header class="bar"><Clock/><Till/></header>
    <Stage/>
    <footer class="bar">
      <Ledger/>
      <p class="advice" role="status">{game.complaint else ""}</p>
      <Supplies/>
    </footer>
  </main>
}
