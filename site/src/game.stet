// The state of the game, and everything that changes it.
import ./controls
import ./rules/car { ticks_a_second }
import ./rules/rally { Rally }
import ./rules/run
import ./rules/trail { Pose, Trail }
import ./rules/vector { toward }

pub var rally = Rally(1)
pub var ghost: Trail = run.trail_of(:duchess, @rally.run().stage, @rally.code)
pub live ghost_name = "The Duchess"

// Frames don't line up with ticks, so this part of a tick is left over from the last one.
var spare_ticks = 0.0

pub fn advance(seconds: F64) {
  @spare_ticks += seconds * F64(ticks_a_second)
  while @spare_ticks >= 1.0 {
    @spare_ticks -= 1.0
    @rally.tick(controls.current)
  }
}

// The car is drawn where it would be after the spare part of a tick, or it would judder.
pub fn car_pose() -> Pose {
  car = @rally.run().car
  seconds = @spare_ticks / F64(ticks_a_second)
  Pose {
    ..Pose.of(car),
    place: car.place + toward(car.course) * (car.speed * seconds),
    heading: car.heading + car.spin * seconds,
  }
}

pub fn ghost_pose() -> Pose { @ghost.pose_at(F64(@rally.run().ticks) + @spare_ticks) }
