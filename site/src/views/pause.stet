import widgets/dialog
import ../game
import ./keys { Keys }

pub view Pause() {
  <dialog.Dialog class="paper pause" aria-label="Paused" on.close={game.resume()}>
    <h2>"A pause for tea"</h2>
    <button class="primary" autofocus on.click={game.resume()}>"Carry on"</button>
    <button on.click={game.restart_stage()}>"Restart this stage"</button>
    <button on.click={game.show_title()}>"Give up the rally"</button>
    <Keys/>
  </dialog.Dialog>
}
