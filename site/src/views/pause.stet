import widgets/dialog
import ../ask_first
import ../game
import ./keys { Keys }
import ./pause_notebook { PauseNotebook }
import ./tap_button { TapButton }

// A key's event doesn't leave a dialog, so `on.key` passes it on.
pub view Pause(on.key: KeyEvent) {
  var is_in_notebook = false
  var has_come_back = false

  fn press(event: KeyEvent) {
    ignore_if_held(event)
    on.key(event)
  }

  if @is_in_notebook {
    <PauseNotebook
      on.back={
        @is_in_notebook = false
        @has_come_back = true
      }
      on.key={press(value)}
    />
  } else {
    <dialog.Dialog
      class="paper pause"
      aria-label="Paused"
      on.close={game.resume()}
      on.keydown={press(event)}
    >
      <h2>"A pause for tea"</h2>
      <TapButton class="primary" autofocus={not @has_come_back} on.press={game.resume()}>
        "Carry on"
      </TapButton>
      <TapButton autofocus={@has_come_back} on.press={@is_in_notebook = true}>"Notebook"</TapButton>
      <TapButton on.press={game.restart_stage()}>"Restart this stage"</TapButton>
      <TapButton on.press={ask_first.give_up()}>"Give up the rally"</TapButton>
      <Keys/>
    </dialog.Dialog>
  }
}

// Escape or the handbrake may still be down from the drive, and their repeats would end the pause.
fn ignore_if_held(event: KeyEvent) {
  if event.repeat and event.key is "Escape" | " " { event.prevent_default() }
}
