import ./car { ticks_a_second }
import ./class { Class, RallyId, RallyNumber, club, masters }
import ./run { Run }
import ./stage { Leg, Stage, code_of }

// What the Baron would do if the road went straight on from the meter `known`, and he kept below
// `limit`. It's written out again, since he only knows how to read a whole road.
fn blind_controls(car: Car, road: Road, known: Int, limit: F64) -> Controls {
  aim = min(car.meter + (7.0 + 0.55 * car.speed).to_int_clamped(), road.last_meter())
  last = road.points[min(aim, known)]
  bearing = (last.place + last.ahead() * F64(max(aim - known, 0)) - car.place).heading()
  steer = (3.5 * turn_between(car.course, bearing) - 0.8 * car.slip()).clamp(-1.0, 1.0)

  var safe = limit
  for meter in car.meter..min(min(car.meter + 100, known + 1), road.slices.size) by 4 {
    curvature = max(F64(road.slices[meter].turn).abs(), 1.0) / 1000.0
    safe = min(safe, (15.0 / curvature + 1.4 * 15.0 * F64(meter - car.meter)).sqrt())
  }

  Controls { steer, throttle: car.speed < safe, brake: car.speed > safe + 1.0 }
}

fn driven(stage: Stage, driver: fn(Car) -> Controls) -> Run {
  var run = Run(stage, code_of(club(1)))
  while run.finish_ticks is none { run.tick(driver(run.car)) }
  run
}

// He ignores the calls, and goes by what was within `sight` half a second ago.
fn driven_blind(stage: Stage, sight: Int, limit: F64) -> Run {
  var meters = List<Int>()
  driven(stage, car => {
    meters.push(car.meter)
    known = meters[max(meters.size - 1 - ticks_a_second / 2, 0)] + sight
    blind_controls(car, stage.road, known, limit)
  })
}

fn driven_by(rival: Rival, stage: Stage) -> Run {
  driven(stage, car => rival.controls(car, stage.road))
}

fn stages_up_to(last: RallyNumber, class: Class) -> List<Stage> {
  List
    .filled_by(last, i => RallyId { class, number: i + 1 })
    .flat_map(id => Leg.all.map(leg => Stage(id, leg)))
}

test "with no fog, the driver who ignores the calls drives just as the Baron does" {
  stage = Stage(masters(1), each(Leg.all))
  expect driven_blind(stage, 9999, 40.0).trail() == driven_by(:baron, stage).trail()
}

test "in Club, ignoring the calls costs less than 1%" {
  stages = stages_up_to(10, :club)
  blind = stages.sum(stage => driven_blind(stage, stage.sight(), 40.0).time())
  expect 100 * blind < 101 * stages.sum(stage => driven_by(:baron, stage).time())
}

test "in Masters, the rivals finish in order, and ignoring the calls is no way to beat the Duchess" {
  set_time_limit(5m)
  stages = stages_up_to(50, :masters)
  times = Rival.all.map(rival => {
    var rallies = List.filled(50, 0), walls = 0
    for i, stage in stages {
      run = driven_by(rival, stage)
      rallies[i / 3] += run.time()
      walls += run.crashes
    }

    expect walls <= 50
    rallies
  })

  // The order holds in each rally, and not just in all.
  for i in 0..50 { expect times[2][i] < times[1][i] < times[0][i] }

  (duchess, baron) = (times[1].sum(), times[2].sum())
  for limit in [20.0, 24.0, 27.0, 30.0, 40.0] {
    blind = stages.sum(stage => driven_blind(stage, stage.sight(), limit).time())
    expect 100 * blind >= 110 * baron and blind > duchess
  }
}
