import ./advice { advice }
import ./controls
import ./counters { Clock, Ledger, Supplies, Till }
import ./game
import ./stage { Stage }

view Page() {
  <main class="dark">
    <header class="bar"><Clock/><Till/></header>
    <Stage/>
    <footer class="bar">
      <Ledger/>
      <p class="advice" role="status">{game.complaint else advice(game.shop, controls.spots)}</p>
      <Supplies/>
    </footer>
  </main>
}
