fn facing_east() -> Camera { Camera(Vector {}, 0.0, 1000.0, 500.0, 0.0) }
fn spot(x: F64, y: F64) -> Spot { Spot { place: Vector { x, y } } }

test "what's on the driver's left is on the left of the picture, and what's further is higher" {
  camera = facing_east()
  expect camera.project(spot(0.0, 0.0)).x == 500.0 and camera.project(spot(10.0, 5.0)).x < 500.0
  expect camera.horizon
    < camera.project(spot(40.0, 0.0)).y
    < camera.project(spot(0.0, 0.0)).y
    < 500.0
}

test "a shape is cut off where it passes behind the camera" {
  camera = facing_east()
  expect camera.outline([spot(-20.0, 1.0), spot(-20.0, -1.0), spot(-30.0, 0.0)]) == []
  pixels = camera.outline([spot(0.0, 1.0), spot(0.0, -1.0), spot(-30.0, 0.0)])
  expect pixels.size == 4 and pixels.count(pixel => pixel.y > 500.0) == 2
}
