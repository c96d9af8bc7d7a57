// The stop after a stage, with its time, its map and the driver's notebook.
import ../game
import ./notebook_spread { NotebookSpread }
import ./times

pub view Service() {
  var was_refused = false

  stage = game.rally.run().stage

  <div class="veil">
    <NotebookSpread
      progress="{stage.leg.title} of 3 complete"
      masters_hint="Ask about a compliment to see which parts of the road it was about. After that, just point at it. Questions can't be saved up."
      on.ask={@was_refused = not game.ask(value)}
    >
      view above_map() { <Figures/> }
      view under_map() {
        if stage.class == :masters { <QuestionsLeft was_refused={@was_refused}/> }
      }
      view more_advice() {
        if stage.class == :club {
          <p>
            "Jumps, water splashes and narrow roads have compliments of their own, whose warmth means nothing."
          </p>
        }
      }
      view footer() {
        if game.rally.next_leg() is some(leg) {
          <p>"Next: {leg.weather.lower_ascii()}."</p>
          <button class="primary" on.click={game.start_next_stage()}>
            "On to {leg.title.lower_ascii()}"
          </button>
        } else {
          <button class="primary" on.click={game.open_phrase_book()}>"Open the phrase book"</button>
        }
      }
    </NotebookSpread>
  </div>
}

view Figures() {
  run = game.rally.run()
  behind = run.ticks_behind(game.ghost.trail(run.stage.leg))

  <dl class="figures">
    <div><dt>"Your time"</dt><dd>{times.stopwatch(run.time())}</dd></div>
    <div>
      <dt>{times.standing(behind, game.ghost.name)}</dt>
      <dd class={if behind < 0 { "won" } else { "lost" }}>
        {times.gap(behind)}
      </dd>
    </div>
    <div><dt>"Walls greeted"</dt><dd>{run.crashes}</dd></div>
  </dl>
}

view QuestionsLeft(was_refused: Bool) {
  <p class="questions" role="status">
    <b>"{game.rally.questions_left().with_noun("question", "questions")} left"</b>
    if was_refused {
      <span class="danger">" That one couldn't be saved, so it wasn't asked."</span>
    }
  </p>
}
