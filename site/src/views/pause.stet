import widgets/dialog
import ../ask_first
import ../game
import ../keyboard
import ./keys { Keys }
import ./pause_notebook { PauseNotebook }
import ./tap_button { TapButton }

pub view Pause() {
  var is_in_notebook = false
  var has_come_back = false

  if @is_in_notebook {
    <PauseNotebook
      on.back={
        @is_in_notebook = false
        @has_come_back = true
      }
    />
  } else {
    <dialog.Dialog
      class="paper pause"
      aria-label="Paused"
      on.close={game.resume()}
      on.keydown={keyboard.press_in_pause(event)}
    >
      <h2>"A pause for tea"</h2>
      <TapButton class="primary" autofocus={not @has_come_back} on.press={game.resume()}>
        "Carry on"
      </TapButton>
      <TapButton autofocus={@has_come_back} on.press={@is_in_notebook = true}>"Notebook"</TapButton>
      <TapButton on.press={game.restart_stage()}>"Restart this stage"</TapButton>
      <TapButton on.press={ask_first.give_up()}>"Give up the rally"</TapButton>
      <Keys/>
    </dialog.Dialog>
  }
}
