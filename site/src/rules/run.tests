import ./class { RallyId, club }
import ./stage { Leg, code_of }

fn new_run() -> Run { Run(Stage(club(1), :dawn), code_of(club(1))) }

test "nobody can jump the start" {
  var run = new_run()
  for _ in 0..300 { run.tick(Controls { throttle: true }) }
  expect run.time() == 0 and run.car == new_run().car
  run.tick(Controls { throttle: true })
  expect run.time() == 1 and run.car.speed > 0.0
}

test "the stopwatch stops at the finish line, and the car soon after" {
  var run = new_run(), ticks = -300
  while run.car.meter < run.stage.road.finish_line() {
    run.tick(Rival.baron.controls(run.car, run.stage.road))
    ticks += 1
  }

  while not run.is_over() { run.tick(Controls { throttle: true }) }
  expect run.time() == ticks and run.car.speed == 0.0 and run.crashes == 0
}

test "a ghost keeps level with a car that's driven just as it was" {
  var run = new_run()
  ghost = trail_of(:duchess, run.stage, code_of(club(1)))
  while not run.is_over() {
    run.tick(Rival.duchess.controls(run.car, run.stage.road))
    expect (ghost.pose_at(F64(run.ticks)).place - run.car.place).length() < 0.5
    if run.car.speed > 10.0 { expect run.ticks_behind(ghost).abs() <= 10 }
  }

  expect run.ticks_behind(ghost) == 0
}

test "a car that waits for five seconds is five seconds behind" {
  var run = new_run()
  ghost = trail_of(:duchess, run.stage, code_of(club(1)))
  for _ in 0..800 { run.tick(Controls {}) }
  while run.car.meter < 400 { run.tick(Rival.duchess.controls(run.car, run.stage.road)) }
  expect 490 <= run.ticks_behind(ghost) <= 510
}

// The claims go by the speed at each call. This goes by the clock, for a car that speeds up after
// it.
test "a driver who never lifts still has over two seconds from each call to its bend" (
  id: RallyId,
  leg: Leg,
) {
  var run = Run(Stage(id, leg), code_of(id)), said = List<Int>(), reached = List<Int>()
  notes = copy run.stage.road.notes
  while not run.is_over() {
    run.tick(Controls {
      steer: Rival.baron.controls(run.car, run.stage.road).steer,
      throttle: true,
    })

    while said.size < run.navigator.calls.size { said.push(run.ticks) }
    if reached.size < notes.size and run.car.meter >= notes[reached.size].start {
      reached.push(run.ticks)
    }
  }

  expect said.size == notes.size and run.crashes > 0
  for i in 0..notes.size { expect reached[i] - said[i] > 200 }
}
