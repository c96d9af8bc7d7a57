// The part of the road that's drawn. It ends where the driver's sight does, even where it doubles
// back toward the car, so that no bend can be seen before it's called.
import ../rules/run { Run }

// The road is painted in pieces of this many meters.
pub const piece = 2

// In a hairpin or a spin, the road that's been driven comes back into view. So this many meters of
// it are painted, which is nearly as far as the thinnest fog lets anyone see.
const meters_behind = 44

// The first piece starts at `from`, and the last no later than `to`.
pub type Stretch {
  pub readonly from: Int,
  pub readonly to: Int,
  pub readonly car_meter: Int,
  sight: Int,
}
  claim @from <= @to

pub fn Stretch.new(run: Run) -> Stretch {
  // It goes as far as this stage's fog allows, and no further.
  claim result.to + piece == min(run.car.meter + run.stage.sight(), run.stage.road.last_meter())

  // Every feature that it reaches has been called.
  claim every note in run.stage.road.notes {
    if note.start <= result.to + piece {
      any call in run.navigator.calls { call.note == note }
    }
  }

  (car_meter, sight) = (run.car.meter, run.stage.sight())
  from = max(car_meter - meters_behind, 0) / piece * piece
  Stretch {
    from,
    to: min(car_meter + sight, run.stage.road.last_meter()) - piece,
    car_meter,
    sight,
  }
}

pub fn Stretch.has(self, meter: Int) -> Bool { @from <= meter <= @to }

// The meter at which each piece starts.
pub fn Stretch.pieces(self) -> List<Int> {
  claim every meter in result { @from <= meter <= @to }

  List.filled_by((@to - @from) / piece + 1, i => @from + i * piece)
}

// This goes from 0 to 1 over the last few meters at either end, and fewer in a thick fog.
pub fn Stretch.fade(self, meter: Int) -> F64 {
  left = min(@car_meter + @sight - piece - meter, meter - @car_meter + meters_behind)
  (1.0 - F64(left) / F64(min(@sight / 3, 12))).clamp(0.0, 1.0)
}
