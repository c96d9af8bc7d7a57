import ../rules/class { club, masters }
import ../rules/rival { Rival }
import ../rules/stage { Leg, Stage }

test "the road is drawn with no gaps, from behind the car to the edge of the fog" {
  (id, leg) = (each(club(1), masters(1)), each(Leg.all))
  var run = Run(Stage(id, leg), stage.code_of(id))
  while not run.is_over() {
    run.tick(Rival.baron.controls(run.car, run.stage.road))
    stretch = Stretch(run)
    (meters, here) = (stretch.pieces(), run.car.meter)
    for i in 1..meters.size { expect meters[i] == meters[i - 1] + piece }
    far_end = meters[meters.size - 1] + piece
    expect meters[0] <= here - 20
      and far_end >= min(here + run.stage.sight(), run.stage.road.last_meter()) - 1
    expect stretch.fade(here) == 0.0 and stretch.fade(here + run.stage.sight()) == 1.0
    expect stretch.fade(here + run.stage.sight() / 2) == 0.0
  }
}
