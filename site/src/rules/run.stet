// One drive along one stage, from the countdown until the car has stopped beyond the finish.
import ./car { Car, Controls, ticks_a_second }
import ./code { Code }
import ./navigator { Navigator }
import ./rival { Rival }
import ./stage { Stage }
import ./trail { Pose, Trail, ticks_a_pose }

const countdown_ticks = 3 * ticks_a_second
const stopping_ticks = 3 * ticks_a_second

pub type Run {
  pub readonly stage: Stage,
  pub readonly car: Car,
  pub readonly navigator: Navigator,
  pub readonly ticks: Int = -countdown_ticks,
  pub readonly finish_ticks: Int? = none,
  pub readonly crashes: Int = 0,
  poses: List<Pose>,
}
  // The navigator reads this road's notes, and knows where the car really is.
  claim @navigator.notes == @stage.road.notes and @navigator.meter == @car.meter
  claim @car.meter <= @stage.road.last_meter()

pub fn Run.new(stage: Stage, code: Code) -> Run {
  claim result.navigator.code == code

  car = Car(stage.road)
  Run { stage, car, navigator: Navigator(stage.road, code), poses: [Pose.of(car)] }
}

pub fn Run.tick(edit self, controls: Controls) {
  claim @navigator.code == old @navigator.code

  // The navigator is told the car's real speed, rounded up.
  claim if old @ticks >= 0 { @navigator.speed == @car.speed.ceil().to_int_clamped(0, 100) }

  @ticks += 1
  if @ticks <= 0 { return }

  was_stalled = @car.seconds_stalled > 0.0
  @car.drive(if @finish_ticks is none { controls } else { Controls { brake: true } }, @stage.road)
  @navigator.follow(@car.meter, @car.speed.ceil().to_int_clamped(0, 100))
  if @ticks % ticks_a_pose == 0 { @poses.push(Pose.of(@car).rounded()) }
  if @finish_ticks is not none { return }

  if @car.seconds_stalled > 0.0 and not was_stalled { @crashes += 1 }
  if @car.meter >= @stage.road.finish_line() { @finish_ticks = @ticks }
}

// What the stopwatch shows.
pub fn Run.time(self) -> Int { @finish_ticks else max(@ticks, 0) }

pub fn Run.is_over(self) -> Bool {
  @finish_ticks is some(finish) and @ticks >= finish + stopping_ticks
}

pub fn Run.trail(self) -> Trail { Trail { poses: @poses, ticks: u32(@time()) } }

// How many ticks after the ghost the car got to where it is.
pub fn Run.ticks_behind(self, ghost: Trail) -> Int {
  if @finish_ticks is some(finish) {
    finish - ghost.ticks
  } else {
    @time() - ghost.ticks_to_reach(@car.meter)
  }
}

pub fn trail_of(rival: Rival, stage: Stage, code: Code) -> Trail {
  var run = Run(stage, code)
  while not run.is_over() { run.tick(rival.controls(run.car, stage.road)) }
  run.trail()
}
