// Paints what stands beside the road. Each is a flat cutout that faces the camera.
import browser
import math { pi }
import ./camera { Spot }
import ./color { Color, hex }
import ./painter { Painter }
import ./scenery { Prop }

// Paints in meters, across and up from the foot of one prop.
type Cutout { painter: Painter, haze: F64 }

fn Cutout.style(self, color: Color) -> Text { @painter.seen(color, @haze).css() }

fn Cutout.oval(self, x: F64, y: F64, half_width: F64, half_height: F64, color: Color) {
  @painter.fill_oval(x, y, half_width, half_height, @style(color))
}

fn Cutout.post(self, x: F64, bottom: F64, width: F64, top: F64, color: Color) {
  @painter.pen.fill_style = @style(color)
  @painter.pen.fill_rect(x - width / 2.0, bottom, width, top - bottom)
}

fn Cutout.shape(self, corners: [(F64, F64)], color: Color) {
  pen = @painter.pen
  pen.fill_style = @style(color)
  pen.begin_path()
  for (x, y) in corners { pen.line_to(x, y) }
  pen.fill()
}

pub fn paint(painter: Painter, prop: Prop, seconds: F64, fade: F64) {
  haze = painter.haze_at(prop.place)
  nearness = (painter.camera.depth(prop.place) - 2.0) / 4.0

  // Far things fade into the sky, and near ones get out of the camera's way.
  opacity = min((1.0 - haze) * 9.0, nearness).clamp(0.0, 1.0 - fade)
  if opacity == 0.0 { return }

  foot = painter.camera.project(Spot { place: prop.place })
  pen = painter.pen
  pen.global_alpha = opacity
  pen.set_transform(foot.scale, 0, 0, -foot.scale, foot.x, foot.y)
  cutout = Cutout { painter, haze }
  match prop.kind {
    :pine => cutout.pine(prop.whim)
    :birch => cutout.birch(prop.whim)
    :gorse => cutout.gorse(prop.whim)
    :boulder => cutout.boulder(prop.whim)
    :sheep => cutout.sheep(prop.whim)
    :spectator => cutout.spectator(prop.whim, seconds)
  }

  pen.reset_transform()
  pen.global_alpha = 1.0
}

fn Cutout.pine(self, whim: F64) {
  size = 1.0 + 0.75 * whim
  needles = hex(0x24493a).mixed(hex(0x3f6138), (whim * 7.0).floor_mod(1.0))
  @post(0.0, 0.0, 0.36 * size, 1.6 * size, hex(0x4a3728))
  for tier in 0..4 {
    (base, reach) = ((1.3 + 1.55 * F64(tier)) * size, (1.9 - 0.38 * F64(tier)) * size)
    tip = (0.0, base + 2.9 * size)
    hem = (0.15 * reach, base - 0.2 * size)
    @shape([(-reach, base), hem, (reach, base), tip], needles)
    @shape([hem, (reach, base), tip], needles * 1.22)
  }
}

fn Cutout.birch(self, whim: F64) {
  size = 0.9 + 0.5 * whim
  leaves = hex(0xc7772f).mixed(hex(0xcdb04a), (whim * 5.0).floor_mod(1.0))
  @post(0.0, 0.0, 0.26 * size, 4.0 * size, hex(0xdedacb))
  @oval(-0.8 * size, 4.2 * size, 1.3 * size, 1.2 * size, leaves * 0.82)
  @oval(0.8 * size, 4.5 * size, 1.25 * size, 1.3 * size, leaves * 0.92)
  @oval(0.0, 5.7 * size, 1.35 * size, 1.4 * size, leaves)
}

fn Cutout.gorse(self, whim: F64) {
  color = if whim > 0.6 { hex(0x7b5a7c) } else { hex(0x41592f) }
  @oval(-0.45, 0.3, 0.75, 0.42, color * 0.85)
  @oval(0.3, 0.42, 0.8, 0.45 + 0.25 * whim, color)
}

fn Cutout.boulder(self, whim: F64) {
  size = 0.5 + 0.7 * whim
  peak = (0.1 * size, size)
  foot = (0.25 * size, -0.1 * size)
  @shape([(-size, 0.0), (-0.7 * size, 0.7 * size), peak, foot], hex(0x6f7470))
  @shape([foot, peak, (0.8 * size, 0.6 * size), (size, 0.0)], hex(0x929690))
}

fn Cutout.sheep(self, whim: F64) {
  (facing, face) = (if whim > 0.5 { 1.0 } else { -1.0 }, hex(0x2b2724))
  @post(-0.35, 0.0, 0.11, 0.5, face)
  @post(0.35, 0.0, 0.11, 0.5, face)
  @oval(0.0, 0.72, 0.68, 0.42, hex(0xf3efe2))
  @oval(0.68 * facing, 0.4 + 0.6 * (whim * 3.0).floor_mod(1.0), 0.22, 0.19, face)
}

const coats = [hex(0xd9a520), hex(0x2f5d8a), hex(0x8a2f3f), hex(0x3d6b52), hex(0xd96f4a)]

// A spectator bobs an umbrella, which is as excited as anyone gets round here.
fn Cutout.spectator(self, whim: F64, seconds: F64) {
  coat = (whim * 50.0).to_int_clamped() % coats.size
  brim = 2.05 + 0.1 * (7.0 * seconds + 40.0 * whim).sin()
  @post(0.0, 0.0, 0.32, 0.7, hex(0x2d2f38))
  @shape([(-0.33, 0.6), (0.33, 0.6), (0.22, 1.45), (-0.22, 1.45)], coats[coat])
  @oval(0.0, 1.62, 0.17, 0.19, hex(0xf0c8a4).mixed(hex(0x7a4e32), whim))
  @post(0.26, 1.1, 0.04, brim, hex(0x2d2f38))
  canopy = List.filled_by(
    9,
    i => (0.26 + 0.68 * (pi * F64(i) / 8.0).cos(), brim + 0.42 * (pi * F64(i) / 8.0).sin()),
  )
  @shape(canopy, coats[(coat + 2) % coats.size])
}
