import widgets/tooltips
import ./advice { advice }
import ./controls
import ./counters { Clock, Ledger, Supplies, Till }
import ./game
import ./keys
import ./pause { PauseButton, Paused }
import ./receipt { Receipt }
import ./stage { Stage }
import ./welcome { Welcome }

view Page() {
  <main class.with-panel={not game.is_trading} on.keydown={keys.press(event)}>
    if game.is_trading {
      <header class="bar">
        <Clock/>
        <Till/>
        <div class="tools"><PauseButton/></div>
      </header>
    }
    if game.phase == :welcome { <Welcome/> }
    if game.phase == :closed { <Receipt/> }
    <Stage/>
    if game.is_trading {
      <footer class="bar">
        <Ledger/>
        <p class="advice" role="status">{game.complaint else advice(game.shop, controls.spots)}</p>
        <Supplies/>
      </footer>
    }
    if game.phase == :paused { <Paused/> }
    <tooltips.Tooltips/>
  </main>
}
