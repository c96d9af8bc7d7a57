import ../rules/class { Class, RallyId }
import ../rules/stage { Leg, Stage }

test "a road fits on its map, and its left bends go anticlockwise there" {
  road = Stage(RallyId { class: each(Class.all), number: each(1..=4) }, each(Leg.all)).road
  places = chart(road)
  expect places.all(place => 47.0 < place.x < 433.0 and 47.0 < place.y < 333.0)
  for note in road.notes {
    side = note.feature.side() else continue
    (a, b, c) = (places[note.start], places[note.start + 10], places[note.start + 20])
    is_anticlockwise = (b.x - a.x) * (c.y - a.y) < (b.y - a.y) * (c.x - a.x)
    expect is_anticlockwise == (side == :left)
  }
}
