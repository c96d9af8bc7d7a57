// One drive along one stage, from the countdown until the car has stopped beyond the finish.
import ./car { Car, Controls, ticks_a_second }
import ./code { Code }
import ./navigator { Navigator }
import ./rival { Rival }
import ./road { start_line }
import ./stage { Stage }
import ./survey { Note }
import ./trail { Pose, Trail, ticks_a_pose }

const countdown_ticks = 3 * ticks_a_second
const stopping_ticks = 3 * ticks_a_second

pub type Run {
  pub readonly stage: Stage,
  pub readonly car: Car,
  pub readonly navigator: Navigator,
  pub readonly ticks: Int = -countdown_ticks,
  pub readonly finish_ticks: Int? = none,
  pub readonly crashes: Int = 0,
  poses: List<Pose>,
}
  // The navigator reads this road's notes, and knows where the car really is.
  claim @navigator.notes == @stage.road.notes and @navigator.meter == @car.meter
  claim @car.meter <= @stage.road.last_meter()
  // The navigator knows the car's real speed, rounded up.
  claim @navigator.speed == @car.speed.ceil().to_int_clamped(0, 100)
  // Nobody finishes without having had every call.
  claim if @finish_ticks is not none { @navigator.calls.size == @stage.road.notes.size }

pub fn Run.new(stage: Stage, code: Code) -> Run {
  claim result.navigator.code == code and identical(result.stage, stage)
  claim result.time() == 0 and result.finish_ticks is none and result.navigator.calls.is_empty()

  car = Car(stage.road)
  Run { stage, car, navigator: Navigator(stage.road, code), poses: [Pose.of(car)] }
}

// All that a finished run has to show, beyond what follows from its stage.
pub data Outcome { trail: Trail, crashes: u32 }

pub fn Run.outcome(self) -> Outcome { Outcome { trail: @trail(), crashes: u32(@crashes) } }

// A run that's already over. The car stands at the finish, and the navigator has made every call.
pub fn Run.finished(stage: Stage, code: Code, outcome: Outcome) -> Run {
  claim result.navigator.code == code and identical(result.stage, stage)
  claim result.is_over() and identical(result.outcome(), outcome)

  finish = stage.road.finish_line()
  var navigator = Navigator(stage.road, code)
  for meter in start_line..=finish { navigator.follow(meter, 0) }
  Run {
    stage,
    car: Car(stage.road, meter: finish),
    navigator,
    ticks: Int(outcome.trail.ticks) + stopping_ticks,
    finish_ticks: outcome.trail.ticks,
    crashes: outcome.crashes,
    poses: outcome.trail.poses,
  }
}

pub fn Run.tick(edit self, controls: Controls) {
  claim @navigator.code == old @navigator.code and identical(@stage, old @stage)

  // No call is taken back. A new one is made where the car is now, and isn't made before it's due.
  claim @navigator.calls.starts_with(old @navigator.calls)
  claim every i in old @navigator.calls.size..@navigator.calls.size {
    call = @navigator.calls[i]
    call.said_at == @car.meter
      and call.speed == old @navigator.speed
      and call.note.start - @car.meter <= max(55, 20 + 3 * @navigator.speed)
  }

  // The car waits for the countdown, and then the stopwatch counts every tick until the finish.
  claim if old @ticks < 0 { identical(@car, old @car) }
  claim if old @finish_ticks is none {
    @time() == max(old @ticks + 1, 0)
      and (@finish_ticks is not none) == (@ticks > 0 and @car.meter >= @stage.road.finish_line())
  } else {
    @finish_ticks == old @finish_ticks
  }

  @ticks += 1
  if @ticks <= 0 { return }

  was_stalled = @car.seconds_stalled > 0.0
  @car.drive(if @finish_ticks is none { controls } else { Controls { brake: true } }, @stage.road)
  @navigator.follow(@car.meter, @car.speed.ceil().to_int_clamped(0, 100))
  if @ticks % ticks_a_pose == 0 { @poses.push(Pose.of(@car).rounded()) }
  if @finish_ticks is not none { return }

  if @car.seconds_stalled > 0.0 and not was_stalled { @crashes += 1 }
  if @car.meter >= @stage.road.finish_line() { @finish_ticks = @ticks }
}

// What the stopwatch shows.
pub fn Run.time(self) -> Int { @finish_ticks else max(@ticks, 0) }

pub fn Run.is_over(self) -> Bool {
  @finish_ticks is some(finish) and @ticks >= finish + stopping_ticks
}

pub fn Run.trail(self) -> Trail { Trail { poses: @poses, ticks: u32(@time()) } }

// Where the stage's map ends. It would be a way round the fog if it went any further.
pub fn Run.last_meter_seen(self) -> Size {
  claim start_line < result <= @stage.road.finish_line()
  claim @finish_ticks is not none or result <= max(@car.meter, start_line) + @stage.sight()
  claim result >= min(@car.meter + @stage.sight(), @stage.road.finish_line())

  // The map never shows a feature before its call.
  claim every i, note in @stage.road.notes { result <= note.start or i < @navigator.calls.size }

  finish = @stage.road.finish_line()
  if @finish_ticks is not none { return finish }
  min(max(@car.meter, start_line) + @stage.sight(), finish)
}

// As much of these features as the map shows.
pub fn Run.parts_seen(self, notes: [Note]) -> List<Note> {
  last = @last_meter_seen()
  notes.filter(note => note.start < last).map(note => Note { ..note, end: min(note.end, last) })
}

// How many ticks after the ghost the car got to where it is.
pub fn Run.ticks_behind(self, ghost: Trail) -> Int {
  if @finish_ticks is some(finish) {
    finish - ghost.ticks
  } else {
    @time() - ghost.ticks_to_reach(@car.meter)
  }
}

pub fn trail_of(rival: Rival, stage: Stage, code: Code) -> Trail {
  var run = Run(stage, code)
  while not run.is_over() { run.tick(rival.controls(run.car, stage.road)) }
  run.trail()
}
