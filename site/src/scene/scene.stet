// The view through the fog, and the parts of it that last from one frame to the next.
import browser
import ../rules/car { ticks_a_second, top_speed }
import ../rules/road { Road, start_line }
import ../rules/run { Run }
import ../rules/trail { Pose }
import ../rules/vector { Vector, turn_between }
import ./air
import ./camera { Camera }
import ./car_model { Stance }
import ./ground
import ./painter { Painter }
import ./props
import ./roadside
import ./scenery { Prop }
import ./stretch { Stretch, piece }
import ./wake { Wake }
import ./weather { Weather }

// Where the cars are at the instant that's being painted.
pub data Cars { player: Pose, is_braking: Bool, ghost: Pose, ghost_name: Text }

// Something that stands up from the ground, and so can hide what's behind it.
type Solid =
  | player
  | ghost
  | puff(Int)
  | prop(Int)
  | wall(meter: Int, side: F64)
  | banner(meter: Int, words: Literal)

pub type Scene { heading: F64, rush: F64 = 0.0, wake: Wake, props: List<Prop> }

pub fn Scene.new(run: Run) -> Scene {
  Scene { heading: run.car.heading, wake: Wake(), props: scenery.plant(run.stage.road) }
}

pub fn Scene.advance(edit self, run: Run, seconds: F64) {
  car = run.car

  // The camera swings after the car's course more than its nose, so that a slide shows.
  @heading += turn_between(@heading, car.course + 0.25 * car.slip()) * catch_up(6.0, seconds)
  @rush += (car.speed / top_speed - @rush) * catch_up(2.0, seconds)
  @wake.advance(car, seconds)
}

// How much of a gap is closed in this time, by something that eases toward its goal.
fn catch_up(rate: F64, seconds: F64) -> F64 { 1.0 - (-rate * seconds).exp() }

pub fn Scene.paint(self, pen: CanvasRenderingContext2D, size: Vector, run: Run, cars: Cars) {
  // Nothing that shows where the road goes, or what's on it, is painted further along it than the
  // stage's sight.
  spec furthest = run.car.meter + run.stage.sight() - piece
  claim before ground.paint_piece(_, _, meter, _) { meter <= furthest }
  claim before ground.paint_water(_, _, meter, _) { meter <= furthest }
  claim before roadside.paint_wall(_, _, meter, _, _) { meter <= furthest }
  claim before roadside.paint_banner(_, _, meter, _, _) { meter <= furthest }
  claim before car_model.paint_ghost(stance: painted) { painted.pose.meter <= furthest }
  claim before props.paint(prop: prop) { prop.kind != :spectator or prop.meter <= furthest }

  camera = Camera(cars.player.place, @heading, size.x, size.y, @rush)
  painter = Painter { pen, camera, weather: Weather.of(run.stage) }
  (road, car) = (run.stage.road, run.car)
  stretch = Stretch(run)
  stance = Stance {
    pose: cars.player,
    lean: 0.16 * car.slip().clamp(-0.6, 0.6),
    pitch: car.climb / max(car.speed, 10.0),
  }

  ground.paint(painter, road, stretch)
  @wake.paint_marks(painter)
  air.paint(painter)
  car_model.paint_beam(painter, stance)
  for solid in @solids_from_back(camera, cars, road, stretch) {
    match solid {
      :player => car_model.paint_car(painter, stance, road.rise(car.meter), cars.is_braking)
      :ghost => {
        fade = stretch.fade(cars.ghost.meter)
        car_model.paint_ghost(painter, Stance { pose: cars.ghost }, cars.ghost_name, fade)
      }
      :puff(i) => @wake.puffs[i].paint(painter)
      :prop(i) => {
        fade = if @props[i].is_a_clue() { stretch.fade(@props[i].meter) } else { 0.0 }
        props.paint(painter, @props[i], F64(run.ticks) / F64(ticks_a_second), fade)
      }
      :wall(meter, side) => roadside.paint_wall(painter, road, meter, side, stretch.fade(meter))
      :banner(meter, words) =>
        roadside.paint_banner(painter, road, meter, words, stretch.fade(meter))
    }
  }
}

fn Scene.solids_from_back(
  self,
  camera: Camera,
  cars: Cars,
  road: Road,
  stretch: Stretch,
) -> List<Solid> {
  claim every solid in result { is_within(solid, stretch, cars, @props) }

  var solids: List<(Solid, Vector)> = []
  if stretch.has(cars.ghost.meter) { solids.push((:ghost, cars.ghost.place)) }
  solids.push((:player, cars.player.place))
  for i, puff in @wake.puffs { solids.push((:puff(i), puff.spot.place)) }

  first = @props.partition_point(prop => prop.meter < stretch.car_meter - 110)
  last = @props.partition_point(prop => prop.meter < stretch.car_meter + 130)
  for i in first..last {
    if @props[i].is_a_clue() and not stretch.has(@props[i].meter) { continue }
    solids.push((:prop(i), @props[i].place))
  }

  for meter in stretch.pieces() {
    for side in [-1.0, 1.0] {
      solids.push((:wall(meter, side), roadside.wall_place(road, meter + 1, side)))
    }
  }

  banners: List<(Int, Literal)> = [
    (start_line + 16, "Do drive carefully"),
    (road.finish_line(), "Jolly well done"),
  ]
  for (meter, words) in banners {
    invariant every pair in solids { is_within(pair.0, stretch, cars, @props) }

    if stretch.has(meter) {
      solids.push((:banner(meter, words), road.points[meter].place))
    }
  }

  solids
    .filter(((_, place)) => camera.sees(place, 5.0))
    .sorted_by(((_, place)) => -camera.depth(place))
    .map(((solid, _)) => solid)
}

spec fn is_within(solid: Solid, stretch: Stretch, cars: Cars, planted: [Prop]) -> Bool {
  match solid {
    :wall(meter, _) | :banner(meter, _) => meter <= stretch.to
    :ghost => cars.ghost.meter <= stretch.to
    :prop(i) =>
      0 <= i < planted.size and (planted[i].kind != :spectator or planted[i].meter <= stretch.to)
    :player | :puff(_) => true
  }
}
