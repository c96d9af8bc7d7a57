import ./class { club, masters }
import ./ghost { Ghost }
import ./rally { Rally }
import ./run { Outcome }
import ./save { Save }
import ./stage { Stage }
import ./trail { Pose, ticks_a_pose }
import ./vector { Vector }

fn drive(number: RallyNumber, stage_ticks: u32) -> Drive {
  pose = Pose { place: Vector {}, heading: 0.0, height: 0.0, meter: 20 }
  Drive { number, trails: List.filled(3, Trail { poses: [pose], ticks: stage_ticks }) }
}

test "only a faster drive of the same rally replaces a record" {
  var records = Records {}
  for (number, ticks) in [(1, 900), (2, 100), (1, 800), (1, 850)] {
    records.add(drive(number, u32(ticks)))
  }

  expect records.drives.map(it => (it.number, it.time())) == [(1, 2400), (2, 300)]
}

test "the oldest record makes way for a ninth, and a very slow drive isn't kept" {
  var records = Records {}
  for number in 1..=9 { records.add(drive(number, 40_000)) }
  records.add(drive(10, 40_001))
  expect records.drives.map(it => it.number) == [9, 8, 7, 6, 5, 4, 3, 2]
}

test "a best that has just been raced, and not beaten, isn't the one that makes way" {
  var records = Records {}
  for number in 1..=8 { records.add(drive(number, 900)) }
  records.add(drive(1, each(900, 950, 40_001)))
  records.add(drive(9, 900))
  expect records.drives.map(it => it.number) == [9, 1, 8, 7, 6, 5, 4, 3]
  expect records.best(club(1))?.time() == 2700
}

// Nobody's best is lost to a slower drive.
test "a rally's record is the fastest of its drives, in whatever order they came" (
  drives: List<(Bool, u16)>,
) {
  var records = Records {}
  for (is_first, ticks) in drives {
    records.add(drive(if is_first { 1 } else { 2 }, ticks))
  }

  for (is_first, number) in [(true, 1), (false, 2)] {
    times = drives.filter(it => it.0 == is_first and it.1 <= 40_000).map(it => 3 * Int(it.1))
    expect records.best(club(number))?.time() == times.min()
  }
}

test "eight of the slowest drives and a saved rally fit in a browser's five million characters" {
  // Each stage takes a third of the 20 minutes, and the car then needs three seconds to stop.
  ghost = run.trail_of(:baron, Stage(club(1), :night), stage.code_of(club(1)))
  poses =
    List.filled_by(40_300 / ticks_a_pose + 1, i => ghost.poses[ghost.poses.size - 1 - i % 100])
  var records = Records {}
  for number in 1..=9 {
    records.add(Drive { number, trails: List.filled(3, Trail { poses, ticks: 40_000 }) })
  }

  saved = json.encode(records)
  expect records.drives.size == 8 and saved.size < 5_000_000
  expect json.decode<Records>(saved) == records

  // The largest save is of such a drive, in chase of another.
  trails = records.drives[0].trails
  rally = Rally.after(club(9), trails.map(trail => Outcome { trail, crashes: 999 }), Map(), [])
  save = Save.of(rally, :own_best, Ghost { name: "Your best", trails })
  expect save.stages[2].trail == trails[2]

  // A ninth is stored before one that an earlier version kept makes way for it.
  expect saved.size + json.encode(records.drives[0]).size + json.encode(save).size < 5_000_000
}

test "each class has its own best for a number, and the two share the eight records" {
  var records = Records {}
  records.add(drive(1, 900))
  expect records.best(masters(1)) is none
  ticks: u32 = each(800, 950)
  records.add(Drive { ..drive(1, ticks), class: :masters })
  expect records.best(club(1))?.time() == 2700
    and records.best(masters(1))?.time() == 3 * Int(ticks)

  for number in 2..=8 { records.add(Drive { ..drive(number, 900), class: :masters }) }
  expect records.drives.size == 8 and records.best(club(1)) is none
}
