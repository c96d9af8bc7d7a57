// A small red car with a picnic hamper on its roof, built of blocks.
import browser
import ../rules/trail { Pose }
import ../rules/vector { toward }
import ./camera { Pixel, Spot }
import ./color { Color, cream, hex, rally_red }
import ./painter { Painter }

const glass = hex(0x2c4150)
const rubber = hex(0x24211f)
const wicker = hex(0xc99a52)
const chrome = hex(0xd5d8da)
const leather = hex(0x6b4423)
const spectral = hex(0xc4f7ff)

// A level rectangle on the car. Lengths go forward from its middle, and widths go to the left.
data Deck { height: F64, back: F64, front: F64, right: F64, left: F64 }

// A block has four sides that join one deck to another, and a lid.
data Block { bottom: Deck, top: Deck, color: Color }

fn deck(height: F64, back: F64, front: F64, half_width: F64) -> Deck {
  Deck { height, back, front, right: -half_width, left: half_width }
}

fn tapered(bottom: Deck, top: Deck, color: Color) -> Block { Block { bottom, top, color } }

fn upright(bottom: Deck, height: F64, color: Color) -> Block {
  Block { bottom, top: Deck { ..bottom, height }, color }
}

// A block at each side of the car.
fn pair(bottom: Deck, height: F64, color: Color) -> List<Block> {
  mirrored = Deck { ..bottom, right: -bottom.left, left: -bottom.right }
  [upright(bottom, height, color), upright(mirrored, height, color)]
}

const front_wheel = Deck { height: 0.0, back: 0.75, front: 1.4, right: 0.7, left: 1.0 }
const back_wheel = Deck { ..front_wheel, back: -1.45, front: -0.8 }
const stripe = Deck { height: 0.92, back: 0.7, front: 1.58, right: 0.2, left: 0.42 }
const strap = Deck { height: 1.78, back: -0.85, front: -0.1, right: 0.18, left: 0.27 }
const bumpers = upright(deck(0.26, -1.82, 1.82, 0.82), 0.38, chrome)
const body = tapered(deck(0.36, -1.7, 1.7, 0.9), deck(0.92, -1.64, 1.58, 0.85), rally_red)
const windows = tapered(deck(0.92, -1.42, 0.72, 0.8), deck(1.42, -1.18, 0.4, 0.68), glass)
const roof = tapered(deck(1.42, -1.24, 0.46, 0.73), deck(1.5, -1.16, 0.38, 0.66), cream)
const hamper = upright(deck(1.5, -0.85, -0.1, 0.42), 1.78, wicker)

// The camera looks down on the car, so blocks that are painted from the bottom up overlap rightly.
const blocks: List<Block> = pair(front_wheel, 0.55, rubber)
  + pair(back_wheel, 0.55, rubber)
  + [bumpers, body]
  + pair(stripe, stripe.height, cream)
  + [windows, roof, hamper]
  + pair(strap, strap.height, leather)

// `lean` and `pitch` are how far the body rises for each meter to the left, and each meter forward.
pub data Stance { pose: Pose, lean: F64 = 0.0, pitch: F64 = 0.0 }

pub fn Stance.spot(self, forward: F64, left: F64, up: F64) -> Spot {
  ahead = toward(@pose.heading)
  Spot {
    place: @pose.place + ahead * forward + ahead.turned_left() * (left - @lean * up),
    height: @pose.height + up + @lean * left + @pitch * forward,
  }
}

// These go anticlockwise from the back left, as seen from above.
fn Stance.corners(self, deck: Deck) -> [Spot; 4] {
  [
    @spot(deck.back, deck.left, deck.height),
    @spot(deck.back, deck.right, deck.height),
    @spot(deck.front, deck.right, deck.height),
    @spot(deck.front, deck.left, deck.height),
  ]
}

pub fn paint_car(painter: Painter, stance: Stance, ground: F64, is_braking: Bool) {
  shadow =
    Stance { pose: Pose { ..stance.pose, height: ground } }.corners(deck(0.0, -2.0, 1.9, 1.15))
  painter.fill(shadow, "rgb(20 16 10 / 28%)")
  for block in blocks {
    paint_block(painter, stance, block, painter.seen(block.color, 0.0).mixed(block.color, 0.3))
  }

  if vector.turn_between(painter.camera.heading, stance.pose.heading).abs() < 1.4 {
    paint_tail(painter, stance, is_braking)
  }
}

fn paint_tail(painter: Painter, stance: Stance, is_braking: Bool) {
  painter.fill(panel(stance, -0.3, 0.3, 0.48, 0.66), painter.seen(cream, 0.0).css())
  for side in [-1.0, 1.0] {
    painter.fill(
      panel(stance, side * 0.56, side * 0.8, 0.55, 0.82),
      if is_braking { "#ffe2c4" } else { "#ff8a4d" },
    )
    lamp = painter.camera.project(stance.spot(-1.7, side * 0.68, 0.68))
    strength = if is_braking { 0.9 } else { 4.0 * painter.weather.beam }
    painter.glow(lamp.x, lamp.y, lamp.scale * 0.9, hex(0xff3b2e), strength)
  }
}

fn panel(stance: Stance, right: F64, left: F64, bottom: F64, top: F64) -> List<Spot> {
  [(right, bottom), (left, bottom), (left, top), (right, top)].map(
    ((across, up)) => stance.spot(-1.7, across, up)
  )
}

// A ghost shines by its own light, and thins out rather than graying in the fog. It also thins
// where it would hide the player's car.
pub fn paint_ghost(painter: Painter, stance: Stance, name: Str, fade: F64) {
  (pen, camera) = (painter.pen, painter.camera)
  distance = (stance.pose.place - camera.focus).length()
  nearness = ((camera.depth(stance.pose.place) - 5.0) / 4.0).clamp(0.0, 1.0)
  apartness = (distance / 7.0).clamp(0.0, 1.0)
  clearness = ((painter.weather.sight - distance) / 12.0).clamp(0.0, 1.0 - fade)
  presence = nearness * apartness * clearness
  if presence == 0.0 { return }

  above = camera.project(stance.spot(0.0, 0.0, 2.6))
  painter.glow(above.x, above.y + 1.7 * above.scale, 3.2 * above.scale, spectral, 0.5 * presence)
  pen.global_alpha = 0.36 * presence
  for block in blocks {
    paint_block(painter, stance, block, block.color.mixed(hex(0x7fe3f5), 0.8))
  }

  pen.global_alpha = presence * apartness
  pen.font = "italic 600 {(camera.height / 110.0 + 0.3 * above.scale).to_fixed(1)}px Georgia, serif"
  pen.text_align = :center
  pen.fill_style = if painter.weather.beam > 0.1 { spectral.css() } else { "#1d5866" }
  pen.fill_text(name, above.x, above.y)
  pen.global_alpha = 1.0
}

fn paint_block(painter: Painter, stance: Stance, block: Block, color: Color) {
  (bottom, top) = (stance.corners(block.bottom), stance.corners(block.top))
  for side, shade in [0.84, 0.68, 0.8, 0.74] {
    next = (side + 1) % 4
    pixels = painter.camera.outline([bottom[side], bottom[next], top[next], top[side]])
    if faces_camera(pixels) { painter.fill_pixels(pixels, (color * shade).css()) }
  }

  painter.fill(top, color.css())
}

fn faces_camera(pixels: [Pixel]) -> Bool {
  [a, b, c, ..] = pixels else return false
  (b.x - a.x) * (c.y - a.y) < (b.y - a.y) * (c.x - a.x)
}

// Nested fans of faint light add up to a beam with a soft edge.
pub fn paint_beam(painter: Painter, stance: Stance) {
  if painter.weather.beam == 0.0 { return }
  level = Stance { pose: Pose { ..stance.pose, height: 0.0 } }
  (near, far) = (
    painter.camera.project(level.spot(1.7, 0.0, 0.0)),
    painter.camera.project(level.spot(34.0, 0.0, 0.0)),
  )
  light = painter.pen.create_linear_gradient(near.x, near.y, far.x, far.y)
  light.add_color_stop(0, hex(0xffd98f).css(opacity: painter.weather.beam))
  light.add_color_stop(1, hex(0xffd98f).css(opacity: 0.0))
  painter.pen.fill_style = light
  for spread in [5.0, 7.5, 10.0, 12.5, 15.0, 18.0] {
    fan = [(1.7, 0.8), (1.7, -0.8), (34.0, -spread), (34.0, spread)]
    painter.pen.begin_path()
    painter.trace(
      painter.camera.outline(fan.map(((forward, left)) => level.spot(forward, left, 0.0)))
    )
    painter.pen.fill()
  }
}
