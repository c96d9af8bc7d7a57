import ./feature { Hazard, Severity, Side }
import ./vector { Vector }

test "a number always gives the same rally, and the next number gives another" {
  expect Stage(7, :dawn) == Stage(7, :dawn) and code_of(7) == code_of(7)
  expect Stage(7, :dawn).road != Stage(8, :dawn).road and code_of(7) != code_of(8)
}

test "the survey finds just the features that were planned" (number: RallyNumber, leg: Leg) {
  found = Stage(number, leg).road.notes.map(note => note.feature.warning())
  expect found.sorted() == features_of(leg).map(feature => feature.warning()).sorted()
}

// The radius of the circle through three places, which is negative if they turn right.
fn signed_radius(a: Vector, b: Vector, c: Vector) -> F64 {
  twice_area = (b - a).turned_left().dot(c - a)
  (b - a).length() * (c - b).length() * (c - a).length() / (2.0 * twice_area)
}

test "a tape measure on the ground agrees with each bend's note" (number: RallyNumber, leg: Leg) {
  road = Stage(number, leg).road
  for note in road.notes {
    :bend(side, severity) = note.feature else continue
    middle = (note.start + note.end) / 2
    at = [middle - 5, middle, middle + 5].map(meter => road.points[meter].place)
    radius = signed_radius(at[0], at[1], at[2])
    expect (radius > 0.0) == (side == Side.left)
    expect [60.0, 33.0, 20.0].count(limit => radius.abs() < limit) == Int(severity)
  }
}

test "a road's walls never run into another part of it" (number: RallyNumber, leg: Leg) {
  road = Stage(number, leg).road
  for later in 0..road.points.size by 5 {
    for earlier in 0..later - 40 by 5 {
      gap = (road.points[later].place - road.points[earlier].place).length()
      expect gap > road.wall_distance(later) + road.wall_distance(earlier) + 2.0
    }
  }
}

test "wherever the road has no note, a tape measure finds it straight" (
  number: RallyNumber,
  leg: Leg,
) {
  road = Stage(number, leg).road
  for meter in 1..road.last_meter() {
    (before, here, after) =
      (road.points[meter - 1].place, road.points[meter].place, road.points[meter + 1].place)
    expect (after - here).length().is_near(1.0, 1e-6)
    if road.notes.any(note => note.start <= meter <= note.end) { continue }
    expect signed_radius(before, here, after).abs() > 249.0
  }
}

test "every stage has every kind of bend, and all three hazards join from stage 2" (
  number: RallyNumber,
  leg: Leg,
) {
  kinds = Set.of(Stage(number, leg).road.notes.map(note => note.feature))
  expect kinds.size == if leg == :dawn { 8 } else { 11 }
  expect leg != :dawn or not Hazard.all.any(hazard => kinds.has(:hazard(hazard)))
}
