// The stop after a stage, with its time, its map and the driver's notebook.
import ../game
import ./map { StageMap }
import ./notebook { Notebook, OutOfDateNotice, Patterns, SavingNotice }
import ./times

pub view Service() {
  var chosen = game.rally.compliments_heard().first()
  var was_refused = false

  run = game.rally.run()
  behind = run.ticks_behind(game.ghost.trail(run.stage.leg))

  <div class="veil">
    // The focus isn't put on a button, since the player may still be holding the handbrake key.
    <section class="paper spread notebook" tabindex="-1" autofocus aria-labelledby="heading">
      <div>
        <hgroup>
          <p>"{run.stage.leg.title} of 3 complete"</p>
          <h1 id="heading">{run.stage.name}</h1>
        </hgroup>
        <OutOfDateNotice/>
        <dl class="figures">
          <div><dt>"Your time"</dt><dd>{times.stopwatch(run.time())}</dd></div>
          <div>
            <dt>{times.standing(behind, game.ghost.name)}</dt>
            <dd class={if behind < 0 { "won" } else { "lost" }}>
              {times.gap(behind)}
            </dd>
          </div>
          <div><dt>"Walls greeted"</dt><dd>{run.crashes}</dd></div>
        </dl>
        <div class="chart">
          <StageMap run={run} lit={@chosen.map(it => game.rally.lit_by(it)) else []}/>
          if run.stage.class == :masters { <QuestionsLeft was_refused={@was_refused}/> }
        </div>
        <p class="muted hint">
          match run.stage.class {
            :club => "Point at a compliment to see which parts of the road it was about."
            :masters => "Ask about a compliment to see which parts of the road it was about. After that, just point at it. Questions can't be saved up."
          }
        </p>
      </div>
      <div>
        <hgroup>
          <h2>"Your notebook"</h2>
          if game.rally.next_leg() is none {
            <p>"This is your last chance to change your guesses."</p>
          } else {
            <p>
              "Pencil in a guess, and it'll show beside that compliment as you drive, right or wrong."
            </p>
            if run.stage.class == :club {
              <p>
                "Jumps, water splashes and narrow roads have compliments of their own, whose warmth means nothing."
              </p>
            }
          }
        </hgroup>
        if run.stage.class == :masters { <Patterns/> }
        <Notebook chosen={edit @chosen} on.ask={@was_refused = not game.ask(value)}/>
        <SavingNotice/>
        <footer>
          if game.rally.next_leg() is some(leg) {
            <p>"Next: {leg.weather.lower_ascii()}."</p>
            <button class="primary" on.click={game.start_next_stage()}>
              "On to {leg.title.lower_ascii()}"
            </button>
          } else {
            <button class="primary" on.click={game.open_phrase_book()}>
              "Open the phrase book"
            </button>
          }
        </footer>
      </div>
    </section>
  </div>
}

view QuestionsLeft(was_refused: Bool) {
  <p class="questions" role="status">
    <b>"{game.rally.questions_left().with_noun("question", "questions")} left"</b>
    if was_refused {
      <span class="danger">" That one couldn't be saved, so it wasn't asked."</span>
    }
  </p>
}
