import widgets/dialog
import ../game
import ./keys { Keys }

// A key's event doesn't leave a dialog, so `on.key` passes it on.
pub view Pause(on.key: KeyEvent) {
  <dialog.Dialog
    class="paper pause"
    aria-label="Paused"
    on.close={game.resume()}
    on.keydown={
      ignore_if_held(event)
      on.key(event)
    }
  >
    <h2>"A pause for tea"</h2>
    <button class="primary" autofocus on.click={game.resume()}>"Carry on"</button>
    <button on.click={game.restart_stage()}>"Restart this stage"</button>
    <button on.click={game.give_up()}>"Give up the rally"</button>
    <Keys/>
  </dialog.Dialog>
}

// Escape or the handbrake may still be down from the drive, and their repeats would end the pause.
fn ignore_if_held(event: KeyEvent) {
  if event.repeat and event.key is "Escape" | " " { event.prevent_default() }
}
