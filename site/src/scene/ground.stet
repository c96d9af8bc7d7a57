// The moor and the road. They're painted as if the air were clear, and the fog goes on top.
import browser
import ../rules/road { Road }
import ./camera { Spot }
import ./color { hex }
import ./painter { Painter, noise }
import ./stretch { Stretch, piece }

const moor = hex(0x55683c)
const verge = hex(0x6d7f45)
const gravel = hex(0xa8906c)
const rut = hex(0x96805f)
const water = hex(0x4f9ccf)

// Each strip has its right and left edges, as `across` measures them.
const strips = [
  (-2.0, -1.0, verge),
  (1.0, 2.0, verge),
  (-1.0, 1.0, gravel),
  (-0.42, -0.18, rut),
  (0.18, 0.42, rut),
]

pub fn paint(painter: Painter, road: Road, stretch: Stretch) {
  camera = painter.camera
  painter.pen.fill_style = painter.weather.lit(moor).css()
  painter.pen.fill_rect(0, camera.horizon, camera.width, camera.height)

  meters = stretch.pieces().reversed()
  for meter in meters { paint_piece(painter, road, meter, stretch.fade(meter)) }
  for meter in meters {
    if road.rise(meter + 1) < 0.0 { paint_water(painter, road, meter, stretch.fade(meter)) }
  }

  paint_stones(
    painter,
    road,
    meters.filter(meter => stretch.fade(meter) < 0.5 and road.rise(meter) >= 0.0),
  )
}

fn paint_piece(painter: Painter, road: Road, meter: Int, fade: F64) {
  // A slope that faces the car catches the light, which is what shows a jump.
  shade = 0.975 + 0.05 * noise(meter, 1) + 0.9 * (road.rise(meter + piece) - road.rise(meter))
  for (right, left, color) in strips {
    style = painter.weather.lit((color * shade).mixed(moor, fade)).css()
    painter.fill(band(road, meter, right, left), style)
  }
}

// A ford is a pond, which is widest where it's deepest.
fn paint_water(painter: Painter, road: Road, meter: Int, fade: F64) {
  (near, far) = (max(meter - 1, 0), meter + piece)
  pond = [
    shore(road, near, -1.0),
    shore(road, near, 1.0),
    shore(road, far, 1.0),
    shore(road, far, -1.0),
  ]
  painter.fill(pond, painter.weather.lit(water.mixed(moor, fade)).css())
  for ripple in 0..5 {
    place = road.points[meter + ripple % piece].to_left(16.0 * noise(meter, 60 + ripple) - 8.0)
    if not painter.camera.sees(place, 1.0) { continue }
    pixel = painter.camera.project(Spot { place })
    style = painter.weather.lit(hex(0xffffff)).css(opacity: 0.35 * (1.0 - fade))
    painter.fill_oval(pixel.x, pixel.y, 0.6 * pixel.scale, 0.03 * pixel.scale, style)
  }
}

fn shore(road: Road, meter: Int, side: F64) -> Spot {
  reach = road.half_width(meter) + 24.0 * max(-road.rise(meter), 0.0).pow(0.3)
  Spot { place: road.points[meter].to_left(side * reach) }
}

// A strip along one piece. Each piece overlaps the next a little, so that no seam shows.
fn band(road: Road, meter: Int, right: F64, left: F64) -> [Spot; 4] {
  (near, far) = (meter, meter + piece)
  overlap = road.points[far].ahead() * 0.25
  (far_left, far_right) = (across(road, far, left), across(road, far, right))
  [
    across(road, near, right),
    across(road, near, left),
    Spot { ..far_left, place: far_left.place + overlap },
    Spot { ..far_right, place: far_right.place + overlap },
  ]
}

// A spot to the left of the road's middle, where 1 is the gravel's ragged edge and 2 is the wall.
fn across(road: Road, meter: Int, part: F64) -> Spot {
  edge = road.half_width(meter) + 0.3 * noise(meter, if part > 0.0 { 2 } else { 3 })
  if part.abs() > 1.0 {
    return Spot { place: road.points[meter].to_left(road.wall_distance(meter) * part / 2.0) }
  }

  Spot { place: road.points[meter].to_left(edge * part), height: max(road.rise(meter), 0.0) }
}

// Loose stones rushing past are most of what makes the car look fast.
fn paint_stones(painter: Painter, road: Road, meters: [Int]) {
  for salt, color in [hex(0xc7b491), hex(0x7a664b)] {
    painter.pen.fill_style = painter.weather.lit(color).css()
    for meter in meters {
      for stone in 0..5 {
        seed = 10 + 20 * salt + 3 * stone
        at = meter + stone % piece
        spot = across(road, at, 2.0 * noise(meter, seed) - 1.0)
        place = spot.place + road.points[at].ahead() * noise(meter, seed + 1)
        if not painter.camera.sees(place, 0.0) { continue }
        pixel = painter.camera.project(Spot { ..spot, place })
        size = pixel.scale * (0.05 + 0.09 * noise(meter, seed + 2))
        painter.pen.fill_rect(pixel.x, pixel.y, size, size * 0.55)
      }
    }
  }
}
