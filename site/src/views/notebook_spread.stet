// The two pages that a stop and the pause both show, with the map on one and the notebook on the
// other.
import ../game
import ../rules/code { Pattern }
import ../rules/compliment { Compliment }
import ../unfinished
import ./map { StageMap }
import ./notebook { Notebook }

// The parameters are what each adds, in the order that they show. Any markup can be left out.
pub view NotebookSpread(
  progress: Str,
  above_map: view(),
  under_map: view(),
  hint_opening: Str = "",
  masters_hint: Str,
  more_advice: view(),
  on.ask: Compliment,
  footer: view(),
) {
  var chosen = game.rally.compliments_heard().first()
  live has_heard_nothing = game.rally.compliments_heard().is_empty()

  run = game.rally.run()

  // The focus isn't put on a button or a guess, which a key that's still held from the drive would
  // press or change.
  <section class="paper spread notebook" tabindex="-1" autofocus aria-labelledby="heading">
    <div>
      <hgroup>
        <p>{progress}</p>
        <h1 id="heading">{run.stage.name}</h1>
      </hgroup>
      if game.rally.has_reached_a_stop() { <OutOfDateNotice/> }
      above_map()
      <div class="chart">
        <StageMap run={run} lit={@chosen.map(it => game.rally.lit_by(it)) else []}/>
        under_map()
      </div>
      <p class="muted hint">
        {hint_opening}
        match run.stage.class {
          :club => "Point at a compliment to see which parts of the road it was about."
          :masters => "{masters_hint}"
        }
      </p>
    </div>
    <div>
      <hgroup>
        <h2>"Your notebook"</h2>
        if game.rally.is_over() {
          <p>"This is your last chance to change your guesses."</p>
        } else {
          <p>
            "Pencil in a guess, and it'll show beside that compliment as you drive, right or wrong."
          </p>
          more_advice()
        }
      </hgroup>
      if run.stage.class == :masters { <Patterns/> }
      if @has_heard_nothing {
        <p class="nothing words">"Nothing has been heard yet."</p>
      } else {
        <Notebook chosen={edit @chosen} on.ask={on.ask(value)}/>
      }
      if game.rally.has_reached_a_stop() { <SavingNotice/> }
      <footer>footer()</footer>
    </div>
  </section>
}

// This is the same whichever pattern is in use.
view Patterns() {
  <div class="patterns muted">
    <p>"The eight bends follow one of three patterns:"</p>
    <ol>
      for pattern in Pattern.all { <li>{pattern.rule}</li> }
    </ol>
    <p>
      "Jumps, water splashes, narrow roads and bends that tighten have topics of their own, whose warmth means nothing."
    </p>
  </div>
}

view OutOfDateNotice() {
  if unfinished.status == :out_of_date and unfinished.stored is some(save) {
    <div class="out-of-date">
      <p class="danger" role="alert">
        "Another copy has saved since, so this copy of the game isn't being saved."
      </p>
      <button on.click={game.carry_on_with(save)}>"Carry on with {save.id().name()}"</button>
    </div>
  }
}

view SavingNotice() {
  if unfinished.status == :unsaved {
    <p class="danger" role="alert">"This browser couldn't save the rally, so kindly stay."</p>
  }
}
