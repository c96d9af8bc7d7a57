// Turns the time between frames into the game's ticks, and says where to draw the cars.
import ./controls
import ./demonstration
import ./game
import ./rules/car { Controls, ticks_a_second }
import ./rules/trail { Pose }
import ./rules/vector { toward }

// Frames don't line up with ticks, so this part of a tick is left over from the last one.
var spare_ticks = 0.0

pub fn is_moving() -> Bool {
  match game.screen {
    :title => not Window.matches_media("(prefers-reduced-motion: reduce)")
    :driving => true
    else => false
  }
}

pub fn hands_on_wheel() -> Controls {
  match game.screen {
    :title => demonstration.controls(game.rally.run())
    :driving => controls.current
    else => Controls {}
  }
}

pub fn advance(seconds: F64) {
  @spare_ticks += seconds * F64(ticks_a_second)
  while @spare_ticks >= 1.0 {
    @spare_ticks -= 1.0
    game.tick(hands_on_wheel())
  }

  if game.rally.run().is_over() { game.end_stage() }
}

// The car is drawn where it would be after the spare part of a tick, or it would judder.
pub fn car_pose() -> Pose {
  car = game.rally.run().car
  seconds = @spare_ticks / F64(ticks_a_second)
  Pose {
    ..Pose.of(car),
    place: car.place + toward(car.course) * (car.speed * seconds),
    heading: car.heading + car.spin * seconds,
  }
}

pub fn ghost_pose() -> Pose {
  run = game.rally.run()
  game.ghost.trail(run.stage.leg).pose_at(F64(run.ticks) + @spare_ticks)
}
