import ../rules/class { club, masters }
import ../rules/stage { Leg }

test "the fog is clear by the car, and thickens until it hides everything at the stage's sight" {
  (id, sights) = each((club(1), [48, 42, 36]), (masters(1), [24, 21, 18]))
  leg = each(Leg.all)
  (weather, sight) = (Weather.of(Stage(id, leg)), sights[Int(leg)])
  expect weather.haze(0.0) < 0.2
  for meters in 0..sight {
    expect weather.haze(F64(meters)) < weather.haze(F64(meters + 1))
  }

  expect weather.haze(F64(sight)) == 1.0 and weather.haze(500.0) == 1.0
}
