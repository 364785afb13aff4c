import ./counters { Clock, Ledger, Supplies, Till }
import ./stage { Stage }

view Page() {
  <main class="dark">
    <header class="bar"><Clock/><Till/></header>
    <Stage/>
    <footer class="bar"><Ledger/><Supplies/></footer>
  </main>
}
