// How a car slides about on gravel. Lengths are in meters, angles in radians and times in seconds.
import math { pi }
import ./road { Road, start_line }
import ./vector { Vector, toward, turn_between }

// The car moves in fixed ticks, so that it drives the same on every screen.
pub const ticks_a_second = 100
const tick = 1.0 / F64(ticks_a_second)

pub const top_speed = 40.0
const half_car_width = 1.0
const gravity = 15.0

// Hitting a wall faster than this stalls the engine, or it would pay to bounce round every bend.
pub const hard_knock = 4.0

// Beyond this angle between its nose and its course, a car gets no more grip.
const full_slip = 0.35

// `steer` goes from -1 for full right to 1 for full left.
pub data Controls {
  steer: F64 = 0.0,
  throttle: Bool = false,
  brake: Bool = false,
  handbrake: Bool = false,
}

// Grip is the most sideways acceleration, and drag is the share of its speed that a car loses in a
// second.
pub table Surface | grip: F64 | drag: F64 {
  gravel          | 14.0      | 0.0
  grass           | 10.0      | 0.45
  water           | 6.0       | 0.8
  air             | 0.0       | 0.0
}

pub data Car {
  place: Vector,
  meter: Size,   // The nearest meter of the road.
  heading: F64,  // Where the nose points.
  course: F64,   // Where the car is really going.
  speed: F64 = 0.0,
  spin: F64 = 0.0,
  wheel: F64 = 0.0,
  height: F64 = 0.0,
  climb: F64 = 0.0,
  surface: Surface = :gravel,
  knock: F64 = 0.0,  // The speed at which it hit a wall in the last tick.
  seconds_stalled: F64 = 0.0,
  seconds_facing_back: F64 = 0.0,
}

pub fn Car.new(road: Road, meter: Size = start_line) -> Car {
  claim result.meter == meter and identical(result.speed, 0.0)

  point = road.points[meter]
  Car { place: point.place, meter, heading: point.heading, course: point.heading }
}

// How far the nose points to the left of where the car is going.
pub fn Car.slip(self) -> F64 { turn_between(@course, @heading) }

// How far the car is to the left of the middle of the road.
pub fn Car.offset(self, road: Road) -> F64 {
  point = road.points[@meter]
  (@place - point.place).dot(point.ahead().turned_left())
}

// Moves the car on by one tick.
pub fn Car.drive(edit self, controls: Controls, road: Road) {
  claim @meter <= old @meter + 1 and @meter <= road.last_meter()

  // There's no splash but in a water splash, which the navigator calls.
  claim if @surface == :water {
    any note in road.notes {
      note.feature == :hazard(:ford) and note.start <= @meter < note.end
    }
  }

  @wheel += (controls.steer - @wheel).clamp(-7.0 * tick, 7.0 * tick)
  if @surface != :air {
    @turn(controls)
    @change_speed(controls)
  }

  @heading += @spin * tick
  @place += toward(@course) * (@speed * tick)
  @meter = road.step_toward(@meter, @place)
  @glance_off_wall(road)
  @rise_and_fall(road)
  @get_help_if_lost(road)
}

// The wheel swings the nose, and the tires then drag the course round after it. The lag between
// the two is the slide.
fn Car.turn(edit self, controls: Controls) {
  slip = @slip()
  (swing, straightening) = if controls.handbrake { (2.7, 1.5) } else { (1.8, 2.5) }
  wanted_spin = @wheel * min(@speed / 5.0, swing) - slip * straightening
  @spin += (wanted_spin - @spin) * 9.0 * tick

  bite = if controls.handbrake { 1.2 } else { 1.0 }
  pull = @surface.grip * bite * (slip / full_slip).clamp(-1.0, 1.0)
  @course += pull / max(@speed, 3.0) * tick
}

fn Car.change_speed(edit self, controls: Controls) {
  @seconds_stalled = max(0.0, @seconds_stalled - tick)
  is_pulling = controls.throttle and not controls.brake and @seconds_stalled == 0.0
  push = if is_pulling { 10.0 * (1.0 - (@speed / top_speed).powi(2)) } else { -2.0 }
  braking = if controls.brake { 12.0 } else if controls.handbrake { 11.0 } else { 0.0 }
  scrub = 9.0 * @slip().sin().abs() * min(@speed / 15.0, 1.0)
  @speed = max(0.0, @speed + (push - braking - scrub - @surface.drag * @speed) * tick)
}

// A wall costs more speed the more squarely it's hit, and it turns the car back along the road, so
// that nobody needs a reverse gear.
fn Car.glance_off_wall(edit self, road: Road) {
  @knock = 0.0
  offset = @offset(road)
  overlap = offset.abs() + half_car_width - road.wall_distance(@meter)
  if overlap <= 0.0 { return }

  side = offset.sign()
  point = road.points[@meter]
  @place -= point.ahead().turned_left() * (side * overlap)
  closing = road.wall_distance(max(@meter - 1, 0)) - road.wall_distance(@meter)
  along_wall = point.heading - side * closing.atan()
  angle = turn_between(along_wall, @course) * side
  if angle > 0.0 {
    @knock = @speed * angle.sin()
    @speed *= max(0.15, 1.0 - 2.0 * angle)
    if @knock > hard_knock { @seconds_stalled = min(@knock / 8.0, 1.2) }
    @course = along_wall
  }

  @speed *= 1.0 - 1.2 * tick
  @heading += turn_between(@heading, along_wall - side * 0.05) * 8.0 * tick
}

fn Car.rise_and_fall(edit self, road: Road) {
  (ground, slope) = @ground(road)
  @climb -= gravity * tick
  @height += @climb * tick
  if @height <= ground {
    @height = ground
    @climb = slope * @speed
  }

  @surface = if @height > ground + 0.15 {
    :air
  } else if road.slices[@meter].rise < 0 {
    :water
  } else if @offset(road).abs() > road.half_width(@meter) {
    :grass
  } else {
    :gravel
  }
}

// The height of the road under the car, and its slope along the car's course. A ford is too
// shallow to throw a car.
fn Car.ground(self, road: Road) -> (F64, F64) {
  point = road.points[@meter]
  slope = (road.rise(min(@meter + 1, road.last_meter())) - road.rise(max(@meter - 1, 0))) / 2.0
  height = road.rise(@meter) + slope * (@place - point.place).dot(point.ahead())
  (height, if height > 0.0 { slope * (@course - point.heading).cos() } else { 0.0 })
}

pub fn Car.is_facing_back(self) -> Bool { @seconds_facing_back > 0.0 }

// The marshals lift a car that has been facing the wrong way, and put it back on the road.
fn Car.get_help_if_lost(edit self, road: Road) {
  is_lost = turn_between(road.points[@meter].heading, @heading).abs() > 0.6 * pi
  @seconds_facing_back = if is_lost { @seconds_facing_back + tick } else { 0.0 }
  if @seconds_facing_back > 1.5 { self = Car(road, meter: @meter) }
}
