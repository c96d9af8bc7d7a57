// The notebook as it's opened from the pause, beside a map of the stage so far.
import widgets/dialog
import ../game
import ../keyboard
import ./notebook_spread { NotebookSpread }

pub view PauseNotebook(on.back) {
  live keys = keyboard.in_pause_notebook()

  <dialog.Dialog
    class="veil"
    aria-label="Notebook"
    on.close={on.back()}
    on.keydown={@keys.press(event)}
  >
    <NotebookSpread
      progress="{game.rally.run().stage.leg.title} of 3, paused"
      hint_opening="The blue arrow is your car, and the map ends where the fog begins. "
      masters_hint="Only the compliments that you've asked about at a stop light up."
    >
      view footer() {
        <button class="primary" on.click={on.back()}>"Back"</button>
      }
    </NotebookSpread>
  </dialog.Dialog>
}
