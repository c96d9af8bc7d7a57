import ./class { RallyNumber, club, masters }
import ./feature { Hazard }
import ./vector { Vector }

test "a number always gives the same rally, and the next number gives another" {
  expect Stage(club(7), :dawn) == Stage(club(7), :dawn) and code_of(club(7)) == code_of(club(7))
  expect Stage(club(7), :dawn).road != Stage(club(8), :dawn).road
    and code_of(club(7)) != code_of(club(8))
}

test "a Masters rally shares no road with the Club rally of its number, nor its code" {
  expect code_of(masters(7)) != code_of(club(7))
  expect Stage(masters(7), each(Leg.all)).road != Stage(club(7), each(Leg.all)).road
}

fn checksum(before: Int, number: Int) -> Int { (31 * before + number) % 1_000_000_007 }

// The records that players already have are of these roads, so they must never change.
test "Club's roads, names, notes and codes are as they were before there were classes" {
  var sum = 0
  for number in 1..=100 {
    for leg in Leg.all {
      stage = Stage(club(number), leg)
      for slice in stage.road.slices { sum = checksum(sum, slice.turn + slice.width + slice.rise) }
      warnings = stage.road.notes.map(note => note.feature.warning())
      for byte in "{stage.name}{warnings.join("")}".bytes { sum = checksum(sum, byte) }
    }

    for feature in Class.club.features() {
      words = code_of(club(number)).translate(feature).words()
      for byte in words.bytes { sum = checksum(sum, byte) }
    }
  }

  expect sum == 863_834_585
}

test "the survey finds just the features that were planned" (id: RallyId, leg: Leg) {
  var rng = stream(id, 1 + Int(leg))
  planned = match id.class {
    :club => club_features(leg)
    :masters => masters_sections(edit rng, leg).flat_map(section => section)
  }

  found = Stage(id, leg).road.notes.map(note => note.feature.warning())
  expect found.sorted() == planned.map(feature => feature.warning()).sorted()
}

// The radius of the circle through three places, which is negative if they turn right.
fn signed_radius(a: Vector, b: Vector, c: Vector) -> F64 {
  twice_area = (b - a).turned_left().dot(c - a)
  (b - a).length() * (c - b).length() * (c - a).length() / (2.0 * twice_area)
}

test "a tape measure on the ground agrees with each bend's note" (id: RallyId, leg: Leg) {
  road = Stage(id, leg).road
  for note in road.notes {
    :bend(side, severity) = note.feature else continue
    middle = (note.start + note.end) / 2
    at = [middle - 5, middle, middle + 5].map(meter => road.points[meter].place)
    radius = signed_radius(at[0], at[1], at[2])
    expect (radius > 0.0) == (side == Side.left)
    expect [60.0, 33.0, 20.0].count(limit => radius.abs() < limit) == Int(severity)
  }
}

test "a tape measure finds 30 easy meters and then a hairpin, wherever a bend tightens" (
  number: RallyNumber,
) {
  road = Stage(masters(number), each(Leg.dusk, Leg.night)).road
  for side in Side.all {
    note = road.notes.first_where(it => it.feature == :tightens(side)) else panic("there's none")
    at = road.points[note.start..=note.end].map(point => point.place)
    radii =
      List.filled_by(at.size - 2, i => F64(side.sign) * signed_radius(at[i], at[i + 1], at[i + 2]))
    expect radii[..30].all(radius => radius > 60.0)
      and radii[30..].any(radius => 0.0 < radius < 20.0)
  }
}

test "a road's walls never run into another part of it" (id: RallyId, leg: Leg) {
  road = Stage(id, leg).road
  for later in 0..road.points.size by 5 {
    for earlier in 0..later - 40 by 5 {
      gap = (road.points[later].place - road.points[earlier].place).length()
      expect gap > road.wall_distance(later) + road.wall_distance(earlier) + 2.0
    }
  }
}

test "wherever the road has no note, a tape measure finds it straight" (id: RallyId, leg: Leg) {
  road = Stage(id, leg).road
  for meter in 1..road.last_meter() {
    (before, here, after) =
      (road.points[meter - 1].place, road.points[meter].place, road.points[meter + 1].place)
    expect (after - here).length().is_near(1.0, 1e-6)
    if road.notes.any(note => note.start <= meter <= note.end) { continue }
    expect signed_radius(before, here, after).abs() > 249.0
  }
}

test "every stage has every kind of bend, and the class's other features join from stage 2" (
  id: RallyId,
  leg: Leg,
) {
  kinds = Set.of(Stage(id, leg).road.notes.map(note => note.feature))
  expect kinds.size == if leg == :dawn { 8 } else if id.class == :club { 11 } else { 13 }
  expect leg != :dawn or not Hazard.all.any(hazard => kinds.has(:hazard(hazard)))
  expect kinds.count(feature => feature is :bend(_, _)) == 8
}

test "every Masters stage has at least two linked pairs" (number: RallyNumber, leg: Leg) {
  bends = Stage(masters(number), leg).road.notes.filter(note => note.feature.side() is not none)
  var pairs = 0
  for i in 1..bends.size {
    (first, second) = (bends[i - 1], bends[i])
    if second.start - first.end <= 5 and first.feature.side() != second.feature.side() {
      pairs += 1
    }
  }

  expect pairs >= 2
}

test "each pattern is used in at least a quarter of all Masters rallies" {
  patterns = List.filled_by(9999, i => code_of(masters(i + 1)).pattern())
  for pattern in Pattern.all { expect 4 * patterns.count(it => it == pattern) >= 9999 }
}
