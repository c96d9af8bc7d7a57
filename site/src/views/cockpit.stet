// What's shown over the road during a stage.
import icons { Icon }
import ../frames
import ../game
import ../rules/car { ticks_a_second }
import ../rules/road { Road, start_line }
import ../rules/run { Run }
import ../sound/sound
import ./calls { Calls }
import ./keys { Keys }
import ./pedals { Pedals }
import ./tap_button { TapButton }
import ./times

pub view Cockpit() {
  run = game.rally.run()
  behind = run.ticks_behind(game.ghost.trail(run.stage.leg))

  <div class="cockpit">
    <div class="dial clock">
      <small>"{run.stage.leg.title} · {run.stage.name}"</small>
      <strong id="time">{times.stopwatch(run.time())}</strong>
    </div>
    <div class="navigator"><Calls/></div>
    <div class="dial gap" class.ahead={behind < 0}>
      <small>{times.standing(behind, game.ghost.name)}</small>
      <strong id="gap">{times.gap(behind)}</strong>
    </div>
    <div class="buttons">
      <TapButton class="icon" aria-label="Pause" on.press={game.pause()}>
        <Icon name={icons.pause}/>
      </TapButton>
      <TapButton
        class="icon"
        aria-label="Sound"
        aria-pressed={sound.is_on}
        on.press={sound.toggle()}
      >
        <Icon name={if sound.is_on { icons.volume_2 } else { icons.volume_x }}/>
      </TapButton>
    </div>
    <div class="pedals"><Pedals/></div>
    <p class="notice" role="status">{notice(run)}</p>
    if run.ticks < 0 { <div class="reminder"><Keys/></div> }
    <div class="dial speed">
      <strong id="speed">{(run.car.speed * 3.6).to_fixed(0)}</strong>
      <small>"km/h"</small>
    </div>
    <div class="progress" aria-hidden="true">
      <i class="rival" style.left="{percent(run.stage.road, frames.ghost_pose().meter)}%"></i>
      <i class="player" style.left="{percent(run.stage.road, run.car.meter)}%"></i>
    </div>
  </div>
}

fn notice(run: Run) -> Text {
  if run.ticks < 0 { return "{(-run.ticks).ceil_div(ticks_a_second)}" }
  if run.ticks < ticks_a_second { return "If you please!" }
  if run.finish_ticks is not none { return "Finish" }
  if run.car.is_facing_back() { return "Wrong way" }
  if run.car.seconds_stalled > 0.0 { "Stalled!" } else { "" }
}

fn percent(road: Road, meter: Int) -> F64 {
  (100.0 * F64(meter - start_line) / F64(road.finish_line() - start_line)).clamp(0.0, 100.0)
    .round_to(1)
}
