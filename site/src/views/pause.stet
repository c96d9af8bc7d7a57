import widgets/dialog
import ../game
import ./keys { Keys }
import ./pause_notebook { PauseNotebook }

// A key's event doesn't leave a dialog, so `on.key` passes it on.
pub view Pause(on.key: KeyEvent) {
  var is_in_notebook = false
  var has_come_back = false

  fn press(event: KeyEvent) {
    ignore_if_held(event)
    on.key(event)
  }

  if @is_in_notebook {
    <PauseNotebook
      on.back={
        @is_in_notebook = false
        @has_come_back = true
      }
      on.key={press(value)}
    />
  } else {
    <dialog.Dialog
      class="paper pause"
      aria-label="Paused"
      on.close={game.resume()}
      on.keydown={press(event)}
    >
      <h2>"A pause for tea"</h2>
      <button class="primary" autofocus={not @has_come_back} on.click={game.resume()}>
        "Carry on"
      </button>
      <button autofocus={@has_come_back} on.click={@is_in_notebook = true}>"Notebook"</button>
      <button on.click={game.restart_stage()}>"Restart this stage"</button>
      <button on.click={game.give_up()}>"Give up the rally"</button>
      <Keys/>
    </dialog.Dialog>
  }
}

// Escape or the handbrake may still be down from the drive, and their repeats would end the pause.
fn ignore_if_held(event: KeyEvent) {
  if event.repeat and event.key is "Escape" | " " { event.prevent_default() }
}
