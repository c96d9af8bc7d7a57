// A map of a stage, as far as the driver has seen it. It marks the hazards and the car, and picks
// out the parts of the road that one compliment stood for.
import math { pi }
import ../rules/feature { Feature }
import ../rules/road { Road, start_line }
import ../rules/run { Run }
import ../rules/survey { Note }
import ../rules/vector { Vector, toward }
import ./warning

const width = 480.0
const height = 380.0
const margin = 48.0
const sign_radius = 13.0

// Without a limit, the first straight would be stretched across the whole map.
const most_zoom = 1.5

data Bounds { low: Vector, high: Vector }

fn bounds_of(places: [Vector]) -> Bounds {
  var low = places[0], high = places[0]
  for place in places {
    low = Vector { x: min(low.x, place.x), y: min(low.y, place.y) }
    high = Vector { x: max(high.x, place.x), y: max(high.y, place.y) }
  }

  Bounds { low, high }
}

fn Bounds.zoom(self) -> F64 {
  min((width - 2.0 * margin) / (@high.x - @low.x), (height - 2.0 * margin) / (@high.y - @low.y))
}

// The picture's y goes down, so it's flipped here, or left and right would change places.
fn turned(road: Road, angle: F64) -> List<Vector> {
  east = toward(angle)
  road.points.map(point => Vector {
    x: point.place.dot(east),
    y: -point.place.dot(east.turned_left()),
  })
}

// The map is turned so that the whole road is as large as it can be.
fn best_angle(road: Road) -> F64 {
  angles = List.filled_by(12, i => pi * (F64(i) / 12.0 - 0.5))
  angles.max_by(angle => bounds_of(turned(road, angle)).zoom()) else 0.0
}

// Where each meter of the road is on the map. The meters that are still in the fog are left out, so
// that not even the room for them shows. Past the finish, there's nothing to give away.
fn chart(road: Road, last_seen: Int) -> List<Vector> {
  var places = turned(road, best_angle(road))
  if last_seen < road.finish_line() { places.truncate(last_seen + 1) }
  bounds = bounds_of(places)
  (middle, zoom) = ((bounds.low + bounds.high) / 2.0, min(bounds.zoom(), most_zoom))
  places.map(place => (place - middle) * zoom + Vector { x: width, y: height } / 2.0)
}

// `foot` is the middle of the hazard, and `place` is the middle of its sign.
data Signpost { feature: Feature, foot: Vector, place: Vector }

// A sign stands beside its hazard, or further off if there's no room, so that the road is clear.
fn signposts(notes: [Note], places: [Vector]) -> List<Signpost> {
  var posts = List<Signpost>()
  for note in notes {
    if note.feature is not :hazard(_) { continue }
    foot = places[(note.start + note.end) / 2]
    spots = [24.0, 36.0, 48.0].filter_map(reach => {
      ring = List.filled_by(16, i => foot + toward(pi * F64(i) / 8.0) * reach)
      ring.max_by(spot => room_at(spot, places, posts))
    })

    place =
      spots.first_where(spot => room_at(spot, places, posts) > sign_radius + 3.0) else spots[0]
    posts.push(Signpost { feature: note.feature, foot, place })
  }

  posts
}

// How far a spot is from the road, the map's edge or the edge of a sign.
fn room_at(spot: Vector, places: [Vector], posts: [Signpost]) -> F64 {
  var room = min(min(spot.x, width - spot.x), min(spot.y, height - spot.y))
  for place in places { room = min(room, (place - spot).length()) }
  for post in posts { room = min(room, (post.place - spot).length() - sign_radius) }
  room
}

fn line_through(places: [Vector]) -> Text {
  places.map(place => "{place.x.to_fixed(1)},{place.y.to_fixed(1)}").join(" ")
}

pub view StageMap(run: Run, lit: List<Note>) {
  live last = run.last_meter_seen()
  live places = chart(run.stage.road, @last)
  live posts = signposts(run.parts_seen(run.stage.road.notes), @places)

  <svg viewBox="0 0 {width} {height}" role="img" aria-label="A map of {run.stage.name}">
    for i, post in @posts key i { <Sign post={post}/> }
    <polyline class="edge" points={line_through(@places[start_line..@last])}/>
    <polyline class="gravel" points={line_through(@places[start_line..@last])}/>
    for note in lit key note.start {
      (from, to) = (@places[note.end - 1], @places[note.end])
      <g class="meant">
        <polyline points={line_through(@places[note.start..=note.end])}/>
        <path
          d="M0 -7L12 0L0 7z"
          transform="translate({to.x} {to.y}) rotate({(to - from).heading().to_degrees()})"
        />
      </g>
    }
    <Flag place={@places[start_line]} along={@places[start_line + 1]} label="Start"/>
    if @last == run.stage.road.finish_line() {
      <Flag place={@places[@last]} along={@places[@last - 1]} label="Finish"/>
    }
    if not run.is_over() {
      <Marker
        place={@places[run.car.meter]}
        heading={best_angle(run.stage.road) - run.car.heading}
      />
    }
  </svg>
}

// The car. As the picture's y goes down, `heading` goes clockwise.
view Marker(place: Vector, heading: F64) {
  <g class="marker" transform="translate({place.x} {place.y}) rotate({heading.to_degrees()})">
    <title>"Your car"</title>
    <path d="M12 0L-8 8L-4 0L-8 -8z"/>
  </g>
}

view Sign(post: Signpost) {
  <g class="sign">
    <title>{post.feature.warning()}</title>
    <line x1={post.foot.x} y1={post.foot.y} x2={post.place.x} y2={post.place.y}/>
    <circle cx={post.place.x} cy={post.place.y} r={sign_radius}/>
    <path
      d={warning.sign(post.feature)}
      transform="translate({post.place.x} {post.place.y}) scale(0.75) translate(-12 -12)"
    />
  </g>
}

// The label goes off the end of the road, away from `along`. It's placed by the edge that faces the
// dot, so that it's clear of it in any typeface.
view Flag(place: Vector, along: Vector, label: Str) {
  away = toward((place - along).heading())
  (anchor, shift): (Literal, Vector) = if away.x.abs() > away.y.abs() {
    (if away.x > 0.0 { "start" } else { "end" }, Vector { x: away.x.sign(), y: away.y } * 10.0)
  } else {
    ("middle", Vector { x: away.x, y: away.y.sign() } * 18.0)
  }

  <g class="flag">
    <circle cx={place.x} cy={place.y} r="5"/>
    <text x={place.x + shift.x} y={place.y + shift.y + 5.0} text-anchor={anchor}>{label}</text>
  </g>
}
