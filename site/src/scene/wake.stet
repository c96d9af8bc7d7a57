// What the car leaves behind it: tire marks on the ground, and dust, turf or spray in the air.
import browser
import random { Rng }
import ../rules/car { Car, Surface }
import ../rules/vector { Vector, toward }
import ./camera { Spot }
import ./color { Color, hex }
import ./painter { Painter }

const puff_seconds = 0.9
const most_marks = 90

pub data Puff { spot: Spot, drift: Vector, lift: F64, color: Color, age: F64 = 0.0 }

// Where the back wheels were in one frame, and how deeply they dug in.
data Mark { left: Spot, right: Spot, depth: F64 }

pub type Wake {
  pub readonly puffs: List<Puff> = [],
  marks: List<Mark> = [],
  puffs_due: F64 = 0.0,
  rng: Rng,
}

pub fn Wake.new() -> Wake { Wake { rng: random.new(1) } }

pub fn Wake.advance(edit self, car: Car, seconds: F64) {
  for edit puff in @puffs {
    puff.age += seconds
    puff.spot.place += puff.drift * seconds
    puff.spot.height += puff.lift * seconds
  }

  @puffs.retain(puff => puff.age < puff_seconds)
  if car.speed < 1.0 { return }

  depth = if car.surface is :gravel | :grass {
    min(0.12 + 1.6 * car.slip().abs(), 1.0)
  } else {
    0.0
  }

  @marks.push(Mark { left: back_wheel(car, 1.0), right: back_wheel(car, -1.0), depth })
  if @marks.size > most_marks { _ = @marks.remove(0) }

  @puffs_due += seconds * min(car.speed / 15.0, 1.0) * puffs_a_second(car)
  while @puffs_due >= 1.0 {
    @puffs_due -= 1.0
    @kick_up(car)
  }
}

fn puffs_a_second(car: Car) -> F64 {
  match car.surface {
    :air => 0.0
    :water => 160.0
    :gravel | :grass => 26.0 + 110.0 * min(car.slip().abs(), 0.6)
  }
}

table spray(surface: Surface) -> (Int, F64) {
  :water => (0xe8f6ff, 6.0)
  :grass => (0x76834a, 1.8)
  _      => (0xdcc9a3, 1.3)
}

fn Wake.kick_up(edit self, car: Car) {
  (color, lift) = spray(car.surface)
  side = if @rng.chance(0.5) { 1.0 } else { -1.0 }
  outward = toward(car.heading).turned_left() * (side * lift * @rng.float())
  drift = toward(car.course) * (car.speed * (0.55 + 0.3 * @rng.float())) + outward
  @puffs.push(Puff {
    spot: back_wheel(car, side),
    drift,
    lift: lift * @rng.float(),
    color: hex(color),
  })
}

fn back_wheel(car: Car, side: F64) -> Spot {
  ahead = toward(car.heading)
  Spot {
    place: car.place - ahead * 1.3 + ahead.turned_left() * (0.85 * side),
    height: max(car.height, 0.0),
  }
}

pub fn Wake.paint_marks(self, painter: Painter) {
  half_tire = toward(painter.camera.heading).turned_left() * 0.15
  for i in 1..@marks.size {
    (from, to) = (@marks[i - 1], @marks[i])
    for (a, b) in [(from.left, to.left), (from.right, to.right)] {
      corners = [
        shifted(a, half_tire),
        shifted(a, half_tire * -1.0),
        shifted(b, half_tire * -1.0),
        shifted(b, half_tire),
      ]
      painter.fill(corners, hex(0x33261a).css(opacity: 0.35 * min(from.depth, to.depth)))
    }
  }
}

fn shifted(spot: Spot, by: Vector) -> Spot { Spot { ..spot, place: spot.place + by } }

pub fn Puff.paint(self, painter: Painter) {
  pixel = painter.camera.project(@spot)
  part = @age / puff_seconds
  radius = pixel.scale * (0.14 + 0.85 * part)
  style = painter.seen(@color, 0.1).css(opacity: 0.34 * (1.0 - part).powi(2))
  painter.fill_oval(pixel.x, pixel.y, radius, 0.85 * radius, style)
}
