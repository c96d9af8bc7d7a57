// The stop after a stage, with its time and its map.
import ../game
import ./map { StageMap }
import ./times

pub view Service() {
  run = game.rally.run()
  behind = run.ticks_behind(game.ghost.trail(run.stage.leg))

  <div class="veil">
    // The focus isn't put on a button, since the player may still be holding the handbrake key.
    <section class="paper spread" tabindex="-1" autofocus aria-labelledby="heading">
      <div>
        <hgroup>
          <p>"{run.stage.leg.title} of 3 complete"</p>
          <h1 id="heading">{run.stage.name}</h1>
        </hgroup>
        <dl class="figures">
          <div><dt>"Your time"</dt><dd>{times.stopwatch(run.time())}</dd></div>
          <div>
            <dt>{times.standing(behind, game.ghost.name)}</dt>
            <dd class={if behind < 0 { "won" } else { "lost" }}>
              {times.gap(behind)}
            </dd>
          </div>
          <div><dt>"Walls greeted"</dt><dd>{run.crashes}</dd></div>
        </dl>
        <StageMap run={run} chosen={none}/>
      </div>
      <div>
        <footer>
          if game.rally.next_leg() is some(leg) {
            <p>"Next: {leg.weather.lower_ascii()}."</p>
            <button class="primary" on.click={game.carry_on()}>
              "On to {leg.title.lower_ascii()}"
            </button>
          } else {
            <button class="primary" on.click={game.show_title()}>"Done"</button>
          }
        </footer>
      </div>
    </section>
  </div>
}
