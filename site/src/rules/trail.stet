// A drive that has been recorded, so that a ghost can drive it again.
import json { Json }
import ./car { Car }
import ./vector { Vector }

pub const ticks_a_pose = 20

pub data Pose { place: Vector, heading: F64, height: F64, meter: Size }
pub Pose is Json

pub fn Pose.of(car: Car) -> Pose {
  Pose { place: car.place, heading: car.heading, height: car.height, meter: car.meter }
}

pub fn Pose.blend(self, next: Pose, part: F64) -> Pose {
  Pose {
    place: @place + (next.place - @place) * part,
    heading: @heading + vector.turn_between(@heading, next.heading) * part,
    height: @height + (next.height - @height) * part,
    meter: @meter + (F64(next.meter - @meter) * part).round().to_int_clamped(),
  }
}

// A centimeter is near enough for a ghost, and takes less room when it's saved.
pub fn Pose.rounded(self) -> Pose {
  place = Vector { x: @place.x.round_to(2), y: @place.y.round_to(2) }
  Pose { place, heading: @heading.round_to(2), height: @height.round_to(2), meter: @meter }
}

// `ticks` is the time from the start to the finish line.
pub data Trail { poses: List<Pose>, ticks: u32 } where poses.size > 0
pub Trail is Json

// A ghost waits at either end of its trail.
pub fn Trail.pose_at(self, ticks: F64) -> Pose {
  last = @poses.size - 1
  position = (ticks / F64(ticks_a_pose)).clamp(0.0, F64(last))
  index = position.to_int_clamped(0, last)
  @poses[index].blend(@poses[min(index + 1, last)], position - F64(index))
}

// When the ghost first got to a meter of the road.
pub fn Trail.ticks_to_reach(self, meter: Int) -> Int {
  index = @poses.find_where(pose => pose.meter >= meter) else return @ticks
  if index == 0 { return 0 }
  (before, after) = (@poses[index - 1].meter, @poses[index].meter)
  min((index - 1) * ticks_a_pose + ticks_a_pose * (meter - before) / (after - before), @ticks)
}
