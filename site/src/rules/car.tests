import ./class { Class, RallyId, club }
import ./rival { Rival }
import ./stage { Leg, Stage }
import ./survey { Slice }

data Outcome { seconds: F64, knocks: Int, seconds_in_air: F64, widest_slide: F64 }

fn drive_stage(road: Road, driver: fn(Car) -> Controls) -> Outcome {
  var car = Car(road)
  var outcome = Outcome { seconds: 0.0, knocks: 0, seconds_in_air: 0.0, widest_slide: 0.0 }
  while car.meter < road.finish_line() and outcome.seconds < 600.0 {
    car.drive(driver(car), road)
    outcome.seconds += tick
    if car.knock > hard_knock { outcome.knocks += 1 }
    if car.surface == :air { outcome.seconds_in_air += tick }
    outcome.widest_slide = max(outcome.widest_slide, car.slip().abs())
  }

  outcome
}

fn raced_by(rival: Rival, road: Road) -> Outcome {
  drive_stage(road, car => rival.controls(car, road))
}

fn straight() -> Road { Road(List.filled(900, Slice {})) }

fn after(ticks: Int, controls: Controls, take car: Car, road: Road) -> Car {
  for _ in 0..ticks { car.drive(controls, road) }
  car
}

test "a car waits until it's driven, and the brake stops it without reversing" {
  road = straight()
  expect after(100, Controls { steer: 1.0 }, Car(road), road).place == Car(road).place
  fast = after(1500, Controls { throttle: true }, Car(road), road)
  expect 39.0 < fast.speed <= top_speed
  stopped = after(400, Controls { throttle: true, brake: true }, fast, road)
  expect stopped.speed == 0.0 and 50 < stopped.meter - fast.meter < 60
}

test "steering left goes left, nose first, and the handbrake widens the slide" {
  road = straight()
  fast = Car { ..Car(road), speed: 25.0 }
  steered = after(60, Controls { steer: 1.0 }, fast, road)
  expect steered.offset(road) > 0.5 and steered.slip() > 0.3
  expect after(60, Controls { steer: 1.0, handbrake: true }, fast, road).slip()
    > 1.5 * steered.slip()
}

test "the marshals turn round a car that faces the wrong way" {
  road = straight()
  lost = Car { ..Car(road), heading: pi, course: pi }
  expect after(140, Controls {}, lost, road).is_facing_back()
  expect after(160, Controls {}, lost, road) == Car(road)
}

test "a jump throws a fast car, and not a slow one" {
  road = Stage(club(1), :dusk).road
  expect raced_by(:baron, road).seconds_in_air > 1.0
  expect drive_stage(road, car => Controls {
    ..Rival.vicar.controls(car, road),
    throttle: car.speed < 8.0,
  }).seconds_in_air == 0.0
}

test "the rivals finish in order, and never braking is no way to beat the Duchess" {
  road = Stage(club(each(1..=6)), each(Leg.all)).road
  (vicar, duchess, baron) =
    (raced_by(:vicar, road), raced_by(:duchess, road), raced_by(:baron, road))
  expect baron.seconds < duchess.seconds < vicar.seconds < 140.0
  expect vicar.knocks == 0 and duchess.knocks == 0 and baron.widest_slide > 0.4
  reckless = drive_stage(road, car => Controls {
    steer: Rival.baron.controls(car, road).steer,
    throttle: true,
  })

  expect reckless.seconds > duchess.seconds
}

test "the throttle alone gets a car home in the end" {
  id = RallyId { class: each(Class.all), number: each(1..=6) }
  expect drive_stage(Stage(id, each(Leg.all)).road, _ => Controls { throttle: true }).seconds
    < 300.0
}

type Steering = Int where -1 <= it <= 1
data Spell { steer: Steering, throttle: Bool, brake: Bool, handbrake: Bool }

test "however it's driven, a car stays within the walls, and its meter is the nearest one" (
  id: RallyId,
  leg: Leg,
  spells: List<Spell>,
) {
  road = Stage(id, leg).road
  var car = Car { ..Car(road, meter: road.notes[0].start - 20), speed: 35.0 }
  for spell in spells {
    controls = Controls {
      steer: F64(spell.steer),
      throttle: spell.throttle,
      brake: spell.brake,
      handbrake: spell.handbrake,
    }

    for _ in 0..80 {
      if car.meter >= road.finish_line() { return }
      car.drive(controls, road)
      point = road.points[car.meter]
      expect car.offset(road).abs() < road.wall_distance(car.meter)
      expect (car.place - point.place).dot(point.ahead()).abs() < 1.0
      expect 0.0 <= car.speed <= top_speed
    }
  }
}

// Between two meters, the ground at the foot of a jump dips a little below the moor.
test "a car splashes all through a ford, and not at the foot of a jump" {
  road = Stage(club(1), :dusk).road
  var car = Car(road), wet = Set<Int>()
  while car.meter < road.finish_line() {
    car.drive(Rival.vicar.controls(car, road), road)
    if car.surface == :water { wet.add(car.meter) }
  }

  // The jumps start at meters 120 and 403.
  expect wet == Set.of(List.filled_by(16, i => 1209 + i))
}

test "a hard knock stalls the engine for a moment, and a scrape doesn't" {
  (angle, is_hard) = each((0.8, true), (-0.8, true), (0.08, false))
  road = straight()
  var car = Car { ..Car(road), heading: angle, course: angle, speed: 20.0 }
  while car.knock == 0.0 { car.drive(Controls { throttle: true }, road) }
  expect (after(30, Controls { throttle: true }, car, road).speed
      == after(30, Controls {}, car, road).speed)
    == is_hard
  expect after(150, Controls { throttle: true }, car, road).speed
    > after(150, Controls {}, car, road).speed
}

// This measures to every meter nearby, where the car only ever looks at the one that it's on.
test "all along a stage, a car's meter is within one of the nearest" {
  road = Stage(RallyId { class: each(Class.all), number: each(1..=2) }, each(Leg.all)).road
  steering = each(-0.3, 0.0, 0.3)
  var car = Car(road)
  for _ in 0..60_000 {
    if car.meter >= road.finish_line() { break }
    car.drive(Controls { steer: steering, throttle: true }, road)
    from = max(car.meter - 60, 0)
    distances = road.points[from..car.meter + 60].map(point => (point.place - car.place).length())
    nearest = from + (distances.find(distances.min() else 0.0) else 0)
    expect (nearest - car.meter).abs() <= 1
  }

  expect car.meter >= road.finish_line()
}
