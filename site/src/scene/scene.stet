// The view through the fog, and the parts of it that last from one frame to the next.
import browser
import ../rules/car { top_speed }
import ../rules/run { Run }
import ../rules/trail { Pose }
import ../rules/vector { turn_between }
import ./air
import ./camera { Camera }
import ./ground { Stretch }
import ./painter { Painter }
import ./weather { Weather }

pub type Scene { heading: F64, rush: F64 = 0.0 }

pub fn Scene.new(run: Run) -> Scene { Scene { heading: run.car.heading } }

// The camera swings after the car's course more than its nose, so that a slide shows.
pub fn Scene.advance(edit self, run: Run, seconds: F64) {
  car = run.car
  @heading += turn_between(@heading, car.course + 0.25 * car.slip())
    * (1.0 - (-6.0 * seconds).exp())
  @rush += (car.speed / top_speed - @rush) * (1.0 - (-2.0 * seconds).exp())
}

pub fn Scene.paint(
  self,
  pen: CanvasRenderingContext2D,
  width: F64,
  height: F64,
  run: Run,
  pose: Pose,
) {
  camera = Camera(pose.place, @heading, width, height, @rush)
  painter = Painter { pen, camera, weather: Weather.of(run.stage.leg) }
  stretch = Stretch(run.stage.road, run.car.meter, run.stage.leg.sight)
  ground.paint(painter, run.stage.road, stretch)
  air.paint(painter)
}
