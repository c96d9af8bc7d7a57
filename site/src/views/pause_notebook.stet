// The notebook as it's opened from the pause, beside a map of the stage so far.
import widgets/dialog
import ../game
import ../keyboard
import ./map { StageMap }
import ./notebook { Notebook, OutOfDateNotice, Patterns, SavingNotice }

pub view PauseNotebook(on.back) {
  var chosen = game.rally.compliments_heard().first()
  live keys = keyboard.in_pause_notebook()

  run = game.rally.run()

  <dialog.Dialog
    class="veil"
    aria-label="Notebook"
    on.close={on.back()}
    on.keydown={@keys.press(event)}
  >
    // The focus isn't put on a guess, which an arrow key that's still held would change.
    <section class="paper spread notebook" tabindex="-1" autofocus aria-labelledby="heading">
      <div>
        <hgroup>
          <p>"{run.stage.leg.title} of 3, paused"</p>
          <h1 id="heading">{run.stage.name}</h1>
        </hgroup>
        if game.rally.has_reached_a_stop() { <OutOfDateNotice/> }
        <div class="chart">
          <StageMap run={run} lit={@chosen.map(it => game.rally.lit_by(it)) else []}/>
        </div>
        <p class="muted hint">
          "The blue arrow is your car, and the map ends where the fog begins. "
          match run.stage.class {
            :club => "Point at a compliment to see which parts of the road it was about."
            :masters => "Only the compliments that you've asked about at a stop light up."
          }
        </p>
      </div>
      <div>
        <hgroup>
          <h2>"Your notebook"</h2>
          <p>
            "Pencil in a guess, and it'll show beside that compliment as you drive, right or wrong."
          </p>
        </hgroup>
        if run.stage.class == :masters { <Patterns/> }
        if game.rally.compliments_heard().is_empty() {
          <p class="nothing words">"Nothing has been heard yet."</p>
        } else {
          <Notebook chosen={edit @chosen}/>
        }
        if game.rally.has_reached_a_stop() { <SavingNotice/> }
        <footer><button class="primary" on.click={on.back()}>"Back"</button></footer>
      </div>
    </section>
  </dialog.Dialog>
}
