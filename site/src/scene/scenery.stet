// Decides what stands beside a road.
import random { Rng }
import ../rules/road { Road }
import ../rules/vector { Vector }

pub type Kind = pine | birch | gorse | boulder | sheep | spectator

// `meter` is the part of the road that it's beside, and `whim`, from 0 to 1, makes it differ from
// others of its kind.
pub data Prop { kind: Kind, place: Vector, meter: Int, whim: F64 }

// Crowds gather at hairpins and jumps, so one that's seen too soon gives its feature away.
pub fn Prop.is_a_clue(self) -> Bool { @kind == :spectator }

// The props are in road order.
pub fn plant(road: Road) -> List<Prop> {
  var rng = random.new(road.slices.size), props = List<Prop>()
  for meter in 0..road.slices.size by 2 {
    if road.rise(meter) < 0.0 { continue }  // A ford's pond is here.
    for side in [-1.0, 1.0] {
      for (kind, beyond_wall) in choose(edit rng, road, meter, side) {
        place = road.points[meter].to_left(side * (road.wall_distance(meter) + beyond_wall))
        if is_off_road(road, meter, place) {
          props.push(Prop { kind, place, meter, whim: rng.float() })
        }
      }
    }
  }

  props
}

// Returns what to put on one side of a meter, and how far beyond the wall. Woods and pastures take
// turns.
fn choose(edit rng: Rng, road: Road, meter: Int, side: F64) -> List<(Kind, F64)> {
  var chosen = List<(Kind, F64)>()
  is_wooded = (F64(meter) / 55.0 + side).sin() > -0.45
  if rng.chance(if is_wooded { 0.85 } else { 0.12 }) {
    chosen.push((if rng.chance(0.75) { :pine } else { :birch }, 3.0 + 30.0 * rng.float().powi(2)))
  }

  if rng.chance(0.4) {
    chosen.push((if rng.chance(0.75) { :gorse } else { :boulder }, 1.6 + 18.0 * rng.float()))
  }

  if not is_wooded and rng.chance(0.25) { chosen.push((:sheep, 2.5 + 14.0 * rng.float())) }
  if draws_a_crowd(road, meter) and rng.chance(0.45) {
    chosen.push((:spectator, 1.3 + 1.5 * rng.float()))
  }

  chosen
}

fn draws_a_crowd(road: Road, meter: Int) -> Bool {
  slice = road.slices[meter]
  (is_by_start, is_by_finish) = (meter < 50, (meter - road.finish_line()).abs() < 24)
  slice.severity() == :hairpin or slice.rise > 0 or is_by_start or is_by_finish
}

// Something that's well back from one part of the road might be in the middle of another.
fn is_off_road(road: Road, near: Int, place: Vector) -> Bool {
  for meter in max(near - 240, 0)..min(near + 240, road.slices.size) by 4 {
    if (road.points[meter].place - place).length() < road.wall_distance(meter) + 1.0 {
      return false
    }
  }

  true
}
