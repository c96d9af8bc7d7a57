import ../rules/car { Car }

fn puffs_after_a_while(speed: F64, slip: F64, surface: Surface) -> Int {
  var wake = Wake()
  car = Car { place: Vector {}, meter: 0, heading: slip, course: 0.0, speed, surface }
  for _ in 0..300 { wake.advance(car, 0.02) }
  expect wake.marks.size <= most_marks
  wake.puffs.size
}

test "a slide throws up the most dust, and a car that's parked or flying throws up none" {
  expect 0 < puffs_after_a_while(20.0, 0.0, :gravel) < puffs_after_a_while(20.0, 0.5, :gravel) < 100
  expect puffs_after_a_while(0.0, 0.0, :gravel) == 0 and puffs_after_a_while(20.0, 0.0, :air) == 0
}
