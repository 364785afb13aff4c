// The pause button, and the dialog that it opens.
import icons { Icon }
import widgets/dialog
import widgets/shortcuts
import ./game
import ./guide { Guide }
import ./keys

pub view PauseButton() {
  <button
    class="tool"
    aria-label="Pause"
    data-tip="Pause, and help"
    data-tip-keys="P"
    on.click={game.pause()}
  >
    <Icon name={icons.pause}/>
  </button>
}

pub view Paused() {
  // A key never leaves a dialog, so the page's own handler doesn't hear it.
  <dialog.Dialog
    class="paused"
    aria-label="Paused"
    on.close={game.resume()}
    on.keydown={keys.press(event)}
  >
    <h2>"Back in a minute"</h2>
    <Guide/>
    <shortcuts.Sheet commands={keys.listed}/>
    <div class="choices">
      <button on.click={game.show_welcome()}>"Give up"</button>
      <button on.click={game.start_over()}>"Start over"</button>
      <button class="primary" autofocus on.click={game.resume()}>"Carry on"</button>
    </div>
  </dialog.Dialog>
}
