import icons { Icon }
import widgets/dialog
import widgets/tooltips
import ./advice { advice }
import ./controls
import ./counters { Clock, Ledger, Supplies, Till, WeekTill }
import ./evening { Summary, WeekReceipt }
import ./game
import ./keys
import ./morning { MorningBar }
import ./pause { PauseButton, Paused }
import ./receipt { Receipt }
import ./sound
import ./stage { Stage }
import ./welcome { Welcome }

view Page() {
  <main
    class.with-panel={not game.is_trading}
    class.at-dawn={game.is_trading and game.is_morning}
    on.keydown={keys.press(event)}
  >
    if game.is_trading {
      <header class="bar">
        <Clock/>
        if game.week is some(week) { <WeekTill week={week}/> } else { <Till/> }
        <div class="tools"><MuteButton/><PauseButton/></div>
      </header>
    }
    if game.phase == :welcome { <Welcome/> }
    if game.phase == :closed {
      if game.week is some(week) { <WeekReceipt week={week}/> } else { <Receipt/> }
    }
    if game.phase == :summary and game.week is some(week) { <Summary week={week}/> }
    <Stage/>
    if game.is_trading {
      <footer class="bar">
        <Ledger/>
        <p class="advice" role="status">
          {game.complaint else advice(game.shop, controls.spots, is_morning: game.is_morning)}
        </p>
        <Supplies/>
      </footer>
      if game.is_morning and game.week is some(week) { <MorningBar week={week}/> }
    }
    if game.phase == :paused { <Paused/> }
    <dialog.ConfirmDialog/>
    <tooltips.Tooltips/>
  </main>
}

view MuteButton() {
  <button
    class="tool"
    aria-label="Mute"
    aria-pressed={sound.is_muted}
    data-tip="Sound on or off"
    data-tip-keys="M"
    on.click={sound.toggle()}
  >
    <Icon name={if sound.is_muted { icons.volume_x } else { icons.volume_2 }}/>
  </button>
}
