// The fog over the ground, and what little shows of the sky above it.
import browser
import math { tau }
import ../rules/vector { turn_between }
import ./camera { setback }
import ./painter { Painter, noise }

pub fn paint(painter: Painter) {
  paint_fog(painter)
  paint_sky(painter)
  paint_sun(painter)
  paint_forest(painter, 90, 0.2, 0.07)
  paint_forest(painter, 140, 0.11, 0.1)
}

// Level ground gets further away up the picture, so one gradient fogs all of it.
fn paint_fog(painter: Painter) {
  (pen, camera, weather) = (painter.pen, painter.camera, painter.weather)
  (top, bottom) = (camera.ground_y(setback + weather.sight), camera.ground_y(setback - 4.0))
  fog = pen.create_linear_gradient(0, top, 0, bottom)
  for step in 0..=12 {
    meters = weather.sight - (weather.sight + 4.0) * F64(step) / 12.0
    position = (camera.ground_y(setback + meters) - top) / (bottom - top)
    fog.add_color_stop(position.clamp(0.0, 1.0), weather.fog.css(opacity: weather.haze(meters)))
  }

  pen.fill_style = fog
  pen.fill_rect(0, camera.horizon - 1.0, camera.width, bottom - camera.horizon)
}

fn paint_sky(painter: Painter) {
  (pen, camera) = (painter.pen, painter.camera)
  sky = pen.create_linear_gradient(0, 0, 0, camera.horizon)
  sky.add_color_stop(0, painter.weather.sky.css())
  sky.add_color_stop(1, painter.weather.fog.css())
  pen.fill_style = sky
  pen.fill_rect(0, 0, camera.width, camera.horizon)
}

// Where something very far away is across the picture.
fn x_of_bearing(painter: Painter, bearing: F64) -> F64 {
  camera = painter.camera
  camera.width / 2.0
    - turn_between(camera.heading, bearing) * max(camera.width, camera.height) * 0.6
}

fn paint_sun(painter: Painter) {
  (x, y) = (x_of_bearing(painter, -0.55), painter.camera.horizon * 0.42)
  size = painter.camera.horizon * 0.09
  painter.glow(x, y, size * 6.0, painter.weather.sun, 0.55)
  painter.fill_oval(x, y, size, size, painter.weather.sun.css(opacity: 0.8))
}

// A ring of treetops that stand out of the fog. It swings round as the car turns.
fn paint_forest(painter: Painter, trees: Int, tallest: F64, opacity: F64) {
  (pen, camera) = (painter.pen, painter.camera)
  span = max(camera.width, camera.height) * 0.6
  (base, half_width) = (camera.horizon + 0.05 * span, 1.1 * span * tau / F64(trees))
  shade = painter.weather.lit(painter.weather.sky * 0.35)
  mist = pen.create_linear_gradient(0, base - tallest * span, 0, base)
  mist.add_color_stop(0.3, shade.css(opacity: opacity))
  mist.add_color_stop(1, shade.css(opacity: 0.0))
  pen.fill_style = mist
  pen.begin_path()
  for tree in 0..trees {
    x = x_of_bearing(painter, tau * (F64(tree) + noise(tree, trees)) / F64(trees))
    if x < -half_width or x > camera.width + half_width { continue }
    pen.move_to(x - half_width, base)
    pen.line_to(x, base - tallest * span * (0.6 + 0.5 * noise(tree, trees + 1)))
    pen.line_to(x + half_width, base)
  }

  pen.fill()
}
