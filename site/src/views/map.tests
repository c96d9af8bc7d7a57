import test_tabs { css }
import ../helpers { expect_map_to_stay_in_view, open_notebook, rally_after }
import ../rules/class { Class, RallyId, club, masters }
import ../rules/feature { Hazard }
import ../rules/stage { Leg, Stage }

test "a road fits on its map, and its left bends go anticlockwise there" {
  road = Stage(RallyId { class: each(Class.all), number: each(1..=4) }, each(Leg.all)).road
  places = chart(road, road.finish_line())
  expect places.all(place => 47.0 < place.x < 433.0 and 47.0 < place.y < 333.0)
  for note in road.notes {
    side = note.feature.side() else continue
    (a, b, c) = (places[note.start], places[note.start + 10], places[note.start + 20])
    is_anticlockwise = (b.x - a.x) * (c.y - a.y) < (b.y - a.y) * (c.x - a.x)
    expect is_anticlockwise == (side == :left)
  }
}

test "during a stage, the map has the road up to the fog, in the middle, and no more" {
  stage = Stage(RallyId { class: each(Class.all), number: each(1, 2) }, :dusk)
  for last_seen in 41..stage.road.finish_line() by 97 {
    places = chart(stage.road, last_seen)
    expect places.size == last_seen + 1
    expect places.all(place => 47.0 < place.x < 433.0 and 47.0 < place.y < 333.0)
    bounds = bounds_of(places)
    expect (bounds.low + bounds.high - Vector { x: 480.0, y: 380.0 }).length() < 0.01
  }
}

test "each hazard has a signpost, whose sign is on the map and clear of the road and other signs" {
  id = RallyId { class: each(Class.all), number: each(1..=20) }
  road = Stage(id, each(Leg.dusk, Leg.night)).road
  places = chart(road, road.finish_line())
  (posts, hazards) =
    (signposts(road.notes, places), road.notes.filter(it => it.feature is :hazard(_)))
  expect posts.map(post => post.feature) == hazards.map(note => note.feature)
  for i, post in posts {
    expect places[hazards[i].start..hazards[i].end].has(post.foot)
    expect 13.0 < post.place.x < 467.0 and 13.0 < post.place.y < 367.0
    expect places.all(place => (place - post.place).length() > sign_radius)
    expect posts[..i].all(other => (other.place - post.place).length() > 2.0 * sign_radius)
  }
}

test "the map shows each hazard's own sign, in either class" with test_tabs {
  set_time_limit(120s)
  (id, stages, counts) =
    each((club(1), 1, [0, 0, 0]), (club(1), 2, [2, 1, 1]), (masters(1), 2, [1, 1, 1]))
  tab = open_notebook(rally_after(id, stages))
  expect tab.count(css(".sign")) == counts.sum()
  for i, hazard in Hazard.all {
    expect tab.count(css(".sign path[d='{warning.sign(:hazard(hazard))}']")) == counts[i]
  }
}

test "the words Start and Finish are on the map, and clear of their dots" with test_tabs {
  set_time_limit(120s)
  tab = open_notebook(rally_after(each(masters(2), club(1)), each(1, 2, 3)))
  tab.resize(1280, 720)
  expect tab.texts(css(".flag text")) == ["Start", "Finish"]
  (map, dots) = (tab.bounding_box(css(".chart svg")), tab.bounding_boxes(css(".flag circle")))
  for i, word in tab.bounding_boxes(css(".flag text")) {
    expect not word.overlaps(dots[i])
    expect map.x < word.x < map.x + map.width - word.width
    expect map.y < word.y < map.y + map.height - word.height
  }
}

test "at a stop, the map stays in view, and clear of whichever row is being guessed"
    with test_tabs {
  set_time_limit(120s)
  expect_map_to_stay_in_view(open_notebook(rally_after(each(club(1), masters(1)), 2)))
}
