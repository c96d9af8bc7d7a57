// What every part of the scene is painted with.
import browser
import math { tau }
import ../rules/vector { Vector }
import ./camera { Camera, Pixel, Spot, setback }
import ./color { Color }
import ./weather { Weather }

pub data Painter { pen: CanvasRenderingContext2D, camera: Camera, weather: Weather }

// The fog on the ground goes by depth alone, so this leans toward depth, to match it.
pub fn Painter.haze_at(self, place: Vector) -> F64 {
  ahead = @camera.depth(place) - setback
  @weather.haze(0.75 * ahead + 0.25 * (place - @camera.focus).length())
}

// A color as it looks in this light, through this much fog.
pub fn Painter.seen(self, color: Color, haze: F64) -> Color {
  @weather.lit(color).mixed(@weather.fog, haze)
}

pub fn Painter.trace(self, pixels: [Pixel]) {
  for i, pixel in pixels {
    if i == 0 { @pen.move_to(pixel.x, pixel.y) } else { @pen.line_to(pixel.x, pixel.y) }
  }
}

pub fn Painter.fill_pixels(self, pixels: [Pixel], style: Str) {
  if pixels.is_empty() { return }
  @pen.fill_style = style
  @pen.begin_path()
  @trace(pixels)
  @pen.fill()
}

pub fn Painter.fill(self, corners: [Spot], style: Str) {
  @fill_pixels(@camera.outline(corners), style)
}

pub fn Painter.fill_oval(self, x: F64, y: F64, half_width: F64, half_height: F64, style: Str) {
  @pen.fill_style = style
  @pen.begin_path()
  @pen.ellipse(x, y, half_width, half_height, 0, 0, tau)
  @pen.fill()
}

// A round light that fades away toward its edge.
pub fn Painter.glow(self, x: F64, y: F64, radius: F64, color: Color, opacity: F64) {
  gradient = @pen.create_radial_gradient(x, y, 0, x, y, radius)
  gradient.add_color_stop(0, color.css(opacity: opacity))
  gradient.add_color_stop(0.4, color.css(opacity: opacity * 0.35))
  gradient.add_color_stop(1, color.css(opacity: 0.0))
  @pen.fill_style = gradient
  @pen.fill_rect(x - radius, y - radius, 2.0 * radius, 2.0 * radius)
}

// A number from 0 to 1 that looks random, but is the same in every frame.
pub fn noise(index: Int, salt: Int) -> F64 {
  ((F64(index) * 12.9898 + F64(salt) * 78.233).sin() * 43758.5453).floor_mod(1.0)
}
