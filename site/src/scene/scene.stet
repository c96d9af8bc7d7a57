// The view through the fog, and the parts of it that last from one frame to the next.
import browser
import ../rules/car { top_speed }
import ../rules/run { Run }
import ../rules/trail { Pose }
import ../rules/vector { Vector, turn_between }
import ./air
import ./camera { Camera }
import ./car_model { Stance }
import ./ground { Stretch }
import ./painter { Painter }
import ./wake { Wake }
import ./weather { Weather }

// Where the cars are at the instant that's being painted.
pub data Cars { player: Pose, is_braking: Bool, ghost: Pose, ghost_name: Text }

// Something that stands up from the ground, and so can hide what's behind it.
type Solid = player | ghost | puff(Int)

pub type Scene { heading: F64, rush: F64 = 0.0, wake: Wake }

pub fn Scene.new(run: Run) -> Scene { Scene { heading: run.car.heading, wake: Wake() } }

pub fn Scene.advance(edit self, run: Run, seconds: F64) {
  car = run.car

  // The camera swings after the car's course more than its nose, so that a slide shows.
  @heading += turn_between(@heading, car.course + 0.25 * car.slip()) * catch_up(6.0, seconds)
  @rush += (car.speed / top_speed - @rush) * catch_up(2.0, seconds)
  @wake.advance(car, seconds)
}

// How much of a gap is closed in this time, by something that eases toward its goal.
fn catch_up(rate: F64, seconds: F64) -> F64 { 1.0 - (-rate * seconds).exp() }

pub fn Scene.paint(self, pen: CanvasRenderingContext2D, size: Vector, run: Run, cars: Cars) {
  camera = Camera(cars.player.place, @heading, size.x, size.y, @rush)
  painter = Painter { pen, camera, weather: Weather.of(run.stage.leg) }
  (road, car) = (run.stage.road, run.car)
  stretch = Stretch(road, car.meter, run.stage.leg.sight)
  stance = Stance {
    pose: cars.player,
    lean: 0.16 * car.slip().clamp(-0.6, 0.6),
    pitch: car.climb / max(car.speed, 10.0),
  }

  ground.paint(painter, road, stretch)
  @wake.paint_marks(painter)
  air.paint(painter)
  car_model.paint_beam(painter, stance)
  for solid in @solids_from_back(camera, cars) {
    match solid {
      :player => car_model.paint_car(painter, stance, road.rise(car.meter), cars.is_braking)
      :ghost => car_model.paint_ghost(painter, Stance { pose: cars.ghost }, cars.ghost_name)
      :puff(i) => @wake.puffs[i].paint(painter)
    }
  }
}

fn Scene.solids_from_back(self, camera: Camera, cars: Cars) -> List<Solid> {
  var solids: List<(Solid, Vector)> = [(:ghost, cars.ghost.place), (:player, cars.player.place)]
  for i, puff in @wake.puffs { solids.push((:puff(i), puff.spot.place)) }

  solids
    .filter(((_, place)) => camera.sees(place, 5.0))
    .sorted_by(((_, place)) => -camera.depth(place))
    .map(((solid, _)) => solid)
}
