// A stage's road, laid out on the moor one meter at a time.
import ./survey { Note, Slice }
import ./vector { Vector, toward }

// Every road begins and ends with a straight, so that there's time for the first call and room to
// stop.
pub const run_up = 120
pub const start_line = 20
const run_out = 140

// The middle of the road at the start of one meter, and the way that it points there.
pub data Point { place: Vector, heading: F64 }

pub fn Point.ahead(self) -> Vector { toward(@heading) }
pub fn Point.to_left(self, meters: F64) -> Vector { @place + @ahead().turned_left() * meters }

pub type Road {
  pub readonly slices: List<Slice>,
  pub readonly points: List<Point>,
  pub readonly notes: List<Note>,
}
  claim @points.size == @slices.size >= run_up + run_out
  claim survey.are_notes_for(@notes, @slices)
  claim every note in @notes { run_up <= note.start and note.end <= @slices.size - run_out }

pub fn Road.new(middle: [Slice]) -> Road {
  slices = List.filled(run_up, Slice {}) + middle + List.filled(run_out, Slice {})
  Road { points: lay_out(slices), notes: survey.notes_for(slices), slices }
}

fn lay_out(slices: [Slice]) -> List<Point> {
  claim result.size == slices.size

  var points = List<Point>(), place = Vector {}, heading = 0.0
  for slice in slices {
    points.push(Point { place, heading })
    turn = F64(slice.turn) / 1000.0
    place += toward(heading + turn / 2.0)
    heading += turn
  }

  points
}

pub fn Road.last_meter(self) -> Int { @slices.size - 1 }
pub fn Road.finish_line(self) -> Int { @slices.size - run_out + 40 }

pub fn Road.half_width(self, meter: Int) -> F64 { F64(@slices[meter].width) / 200.0 }
pub fn Road.rise(self, meter: Int) -> F64 { F64(@slices[meter].rise) / 100.0 }

// How far the walls are from the middle. They leave a grass verge, except where the road narrows.
pub fn Road.wall_distance(self, meter: Int) -> F64 {
  half = @half_width(meter)
  half + max(0.2, (half - 2.8) * 1.8)
}

// Moves at most one meter along the road, toward the point that's nearest to a place. Following a
// car like this never confuses the two sides of a hairpin.
pub fn Road.step_toward(self, meter: Int, place: Vector) -> Int {
  require 0 <= meter <= @last_meter()
  claim 0 <= result <= @last_meter() and meter - 1 <= result <= meter + 1

  point = @points[meter]
  along = (place - point.place).dot(point.ahead())
  if along > 0.5 { return min(meter + 1, @last_meter()) }
  if along < -0.5 { max(meter - 1, 0) } else { meter }
}
