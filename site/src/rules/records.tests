import ./trail { Pose }
import ./vector { Vector }

fn drive(number: RallyNumber, stage_ticks: u32) -> Drive {
  pose = Pose { place: Vector {}, heading: 0.0, height: 0.0, meter: 20 }
  Drive { number, trails: List.filled(3, Trail { poses: [pose], ticks: stage_ticks }) }
}

test "only a faster drive of the same rally replaces a record" {
  var records = Records {}
  for (number, ticks) in [(1, 900), (2, 100), (1, 800), (1, 850)] {
    records.add(drive(number, u32(ticks)))
  }

  expect records.drives.map(it => (it.number, it.time())) == [(1, 2400), (2, 300)]
}

test "the oldest record makes way for a ninth, and a very slow drive isn't kept" {
  var records = Records {}
  for number in 1..=9 { records.add(drive(number, 40_000)) }
  records.add(drive(10, 40_001))
  expect records.drives.map(it => it.number) == [9, 8, 7, 6, 5, 4, 3, 2]
}
