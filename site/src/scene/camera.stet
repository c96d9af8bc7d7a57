// A camera that follows the car. It always looks level, with the horizon shifted up the screen, so
// upright things stay upright and can be drawn flat.
import ../rules/vector { Vector, toward }

pub const setback = 11.0
const altitude = 6.2
const nearest = 1.5

// A place, and a height above it.
pub data Spot { place: Vector, height: F64 = 0.0 }

// Where a spot is in the picture, and how many pixels a meter takes up there.
pub data Pixel { x: F64, y: F64, scale: F64 }

pub type Camera {
  pub readonly width: F64,
  pub readonly height: F64,
  pub readonly horizon: F64,
  pub readonly focus: Vector,
  pub readonly heading: F64,
  ahead: Vector,
  zoom: F64,
}

// `rush`, from 0 to 1, widens the view to give a feeling of speed.
pub fn Camera.new(focus: Vector, heading: F64, width: F64, height: F64, rush: F64) -> Camera {
  zoom = min(0.86 * height, 1.0 * width) * (1.0 - 0.12 * rush)
  car_y = height * if height > width { 0.66 } else { 0.8 }
  Camera {
    width,
    height,
    horizon: car_y - zoom * altitude / setback,
    focus,
    heading,
    ahead: toward(heading),
    zoom,
  }
}

pub fn Camera.eye(self) -> Vector { @focus - @ahead * setback }

pub fn Camera.depth(self, place: Vector) -> F64 { (place - @focus).dot(@ahead) + setback }

pub fn Camera.ground_y(self, depth: F64) -> F64 { @horizon + @zoom * altitude / depth }

pub fn Camera.project(self, spot: Spot) -> Pixel {
  scale = @zoom / max(@depth(spot.place), nearest)
  leftward = (spot.place - @focus).dot(@ahead.turned_left())
  Pixel {
    x: @width / 2.0 - leftward * scale,
    y: @horizon + (altitude - spot.height) * scale,
    scale,
  }
}

// Whether something that reaches `radius` meters around a place might be in the picture.
pub fn Camera.sees(self, place: Vector, radius: F64) -> Bool {
  pixel = @project(Spot { place })
  @depth(place) > nearest and (pixel.x - @width / 2.0).abs() < @width / 2.0 + radius * pixel.scale
}

// Projects a polygon, and cuts off any part of it that's behind the camera.
pub fn Camera.outline(self, corners: [Spot]) -> List<Pixel> {
  var pixels = List<Pixel>()
  for i, from in corners {
    to = corners[(i + 1) % corners.size]
    (from_depth, to_depth) = (@depth(from.place), @depth(to.place))
    if from_depth >= nearest { pixels.push(@project(from)) }
    if (from_depth >= nearest) != (to_depth >= nearest) {
      part = (nearest - from_depth) / (to_depth - from_depth)
      place = from.place + (to.place - from.place) * part
      pixels.push(@project(Spot { place, height: from.height + (to.height - from.height) * part }))
    }
  }

  pixels
}
