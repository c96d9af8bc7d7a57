test "the fog is clear by the car, and thickens until it hides everything at the stage's sight" {
  (leg, sight) = each((Leg.dawn, 48), (Leg.dusk, 42), (Leg.night, 36))
  weather = Weather.of(leg)
  expect weather.haze(0.0) < 0.2
  for meters in 0..sight {
    expect weather.haze(F64(meters)) < weather.haze(F64(meters + 1))
  }

  expect weather.haze(F64(sight)) == 1.0 and weather.haze(500.0) == 1.0
}
