// The ghosts, who drive the same car as the player, but have known these roads for a century.
import ./car { Car, Controls }
import ./road { Road }
import ./vector { turn_between }

// `cornering` is the sideways acceleration that a rival dares, and `cruise` is its top speed.
pub table Rival | title: Str    | manner: Str        | cornering: F64 | cruise: F64 {
  vicar         | "The Vicar"   | "In no hurry"      | 6.0            | 21.0
  duchess       | "The Duchess" | "Late for tea"     | 9.5            | 29.0
  baron         | "The Baron"   | "Died as he drove" | 15.0           | 40.0
}

pub fn Rival.controls(self, car: Car, road: Road) -> Controls {
  aim = min(car.meter + (7.0 + 0.55 * car.speed).to_int_clamped(), road.last_meter())
  bearing = (road.points[aim].place - car.place).heading()
  steer = (3.5 * turn_between(car.course, bearing) - 0.8 * car.slip()).clamp(-1.0, 1.0)
  safe = @safe_speed(car.meter, road)
  Controls { steer, throttle: car.speed < safe, brake: car.speed > safe + 1.0 }
}

// The fastest speed from which there's still room to slow down for every bend ahead.
fn Rival.safe_speed(self, meter: Int, road: Road) -> F64 {
  var safe = @cruise
  for ahead in 0..min(100, road.slices.size - meter) by 4 {
    curvature = max(F64(road.slices[meter + ahead].turn).abs(), 1.0) / 1000.0
    safe = min(safe, (@cornering / curvature + 1.4 * @cornering * F64(ahead)).sqrt())
  }

  safe
}
