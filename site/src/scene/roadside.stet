// Paints the walls along the road, and the banners over it.
import browser
import ../rules/road { Road }
import ../rules/survey { Slice, usual_width }
import ../rules/vector { Vector }
import ./camera { Spot }
import ./color { Color, cream, hex, rally_red }
import ./painter { Painter, noise }
import ./stretch { piece }

const thickness = 0.55

// `side` is 1 for the wall on the left, and -1 for the one on the right.
pub fn wall_place(road: Road, meter: Int, side: F64, outward: F64 = 0.0) -> Vector {
  road.points[meter].to_left(side * (road.wall_distance(meter) + outward))
}

pub fn paint_wall(painter: Painter, road: Road, meter: Int, side: F64, fade: F64) {
  height = 0.75 + 0.16 * noise(meter, 4) + 1.3 * max(road.rise(meter + 1), 0.0)
  footing = [
    wall_place(road, meter, side),
    wall_place(road, meter + piece, side),
    wall_place(road, meter + piece, side, outward: thickness),
    wall_place(road, meter, side, outward: thickness),
  ]

  haze = painter.haze_at(footing[0])
  color = wall_color(road, meter, side)
  for i, from in footing {
    to = footing[(i + 1) % 4]
    if (to - from).turned_left().dot(painter.camera.eye() - from) * side > 0.0 { continue }
    face = [
      Spot { place: from },
      Spot { place: to },
      Spot { place: to, height },
      Spot { place: from, height },
    ]
    painter.fill(face, painter.seen(color * 0.74, haze).css(opacity: 1.0 - fade))
  }

  top = footing.map(place => Spot { place, height })
  painter.fill(top, painter.seen(color, haze).css(opacity: 1.0 - fade))
}

fn wall_color(road: Road, meter: Int, side: F64) -> Color {
  stone = hex(0x8f9288).mixed(hex(0xaaa896), noise(meter, 5))
  stripe = warning_paint(road.slices[meter], side) else return stone
  if meter / piece % 2 == 0 { stripe } else { cream }
}

// The marshals have striped the walls at each hazard, and round the outside of tight bends and
// hairpins.
fn warning_paint(slice: Slice, side: F64) -> Color? {
  if slice.rise > 0 { return hex(0xf2b41c) }
  if slice.rise < 0 { return hex(0x2f7fc2) }
  if slice.width < usual_width { return rally_red }
  is_outside = F64(slice.turn) * side < 0.0
  if is_outside and slice.severity() is :tight | :hairpin { rally_red } else { none }
}

pub fn paint_banner(painter: Painter, road: Road, meter: Int, words: Str, fade: F64) {
  (pen, camera) = (painter.pen, painter.camera)
  place = road.points[meter].place
  haze = painter.haze_at(place)
  pen.global_alpha = min(1.0 - fade, ((camera.depth(place) - 9.0) / 8.0).clamp(0.0, 1.0))
  for side in [-1.0, 1.0] {
    pole =
      sheet(wall_place(road, meter, side), wall_place(road, meter, side, outward: 0.25), 0.0, 6.4)
    painter.fill(pole, painter.seen(cream, haze).css())
  }

  cloth = sheet(wall_place(road, meter, 1.0), wall_place(road, meter, -1.0), 4.7, 6.2)
  painter.fill(cloth, painter.seen(rally_red, haze).css())
  middle = camera.project(Spot { place, height: 5.15 })
  pen.font = "italic 600 {(0.95 * middle.scale).to_fixed(1)}px Georgia, serif"
  pen.text_align = :center
  pen.fill_style = painter.seen(cream, haze).css()
  pen.fill_text(words, middle.x, middle.y)
  pen.global_alpha = 1.0
}

fn sheet(from: Vector, to: Vector, bottom: F64, top: F64) -> [Spot; 4] {
  [
    Spot { place: from, height: bottom },
    Spot { place: to, height: bottom },
    Spot { place: to, height: top },
    Spot { place: from, height: top },
  ]
}
