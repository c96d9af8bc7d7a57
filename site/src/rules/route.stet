// Makes up roads. The plan is thrown away afterward, and the notes come from the road itself.
import math { pi }
import random { Rng }
import ./feature { Feature, Severity, Side }
import ./road { Road }
import ./survey { Slice, usual_width }

// No two parts of a road come nearer than this many meters, unless one bend joins them.
const clearance = 26.0

// Features that come one after another, with no straight between them.
pub type Section = List<Feature>

// Returns a road that has each of these sections, in a random order.
pub fn with_sections(edit rng: Rng, sections: [Section]) -> Road {
  var order: List<Section> = sections
  loop {
    rng.shuffle(edit order)
    road = Road(order.flat_map(section => {
      section.flat_map(feature => slices_for(edit rng, feature)) + straight(edit rng)
    }))

    if keeps_clear_of_itself(road) { return road }
  }
}

fn keeps_clear_of_itself(road: Road) -> Bool {
  for later in 0..road.points.size by 8 {
    for earlier in 0..later - 70 by 8 {
      gap = road.points[later].place - road.points[earlier].place
      if gap.length() < clearance { return false }
    }
  }

  true
}

fn slices_for(edit rng: Rng, feature: Feature) -> List<Slice> {
  match feature {
    :bend(side, severity) => bend(edit rng, side, severity)
    :tightens(side) => tightening_bend(edit rng, side)
    :hazard(:jump) => hump(20).map(part => Slice { rise: scaled(110, part) })
    :hazard(:ford) => hump(16).map(part => Slice { rise: -scaled(25, part) })
    :hazard(:narrows) =>
      plateau(44, 14).map(part => Slice { width: usual_width - scaled(340, part) })
  }
}

// Each kind of bend has its usual sharpest turn, as in a Slice, and the degrees that it goes round.
table usual_bend(severity: Severity) -> (Int, Int) {
  :easy    => (13, 42)
  :medium  => (23, 70)
  :tight   => (39, 100)
  :hairpin => (66, 165)
}

fn bend(edit rng: Rng, side: Side, severity: Severity, degrees_done: Int = 0) -> List<Slice> {
  (usual_turn, usual_degrees) = usual_bend(severity)
  turn = usual_turn * rng.between(92, 110) / 100
  radians = F64(usual_degrees - degrees_done + rng.between(-8, 10)).to_radians()
  easing = 8
  length = (radians * 1000.0 / F64(turn)).to_int_clamped() + easing
  plateau(length, easing).map(part => Slice { turn: i16(side.sign * scaled(turn, part)) })
}

// The easy part makes a start on the hairpin, or the road would come round into itself.
fn tightening_bend(edit rng: Rng, side: Side) -> List<Slice> {
  gentle = Slice { turn: i16(side.sign * rng.between(9, 12)) }
  List.filled(rng.between(32, 44), gentle) + bend(edit rng, side, :hairpin, degrees_done: 35)
}

// Even a straight wanders a little, first one way and then the other.
fn straight(edit rng: Rng) -> List<Slice> {
  length = if rng.chance(0.3) { rng.between(90, 140) } else { rng.between(42, 75) }
  wander = F64(rng.between(-4, 4))
  List.filled_by(length, meter => {
    turn = wander * (2.0 * pi * F64(meter) / F64(length)).sin()
    Slice { turn: i16(turn.round().to_int_clamped()) }
  })
}

// These two are profiles, which go from near 0 up to 1 and down again.

fn hump(length: Size) -> List<F64> {
  List.filled_by(length, meter => (pi * F64(meter + 1) / F64(length + 1)).sin().powi(2))
}

fn plateau(length: Int, ramp: Int) -> List<F64> {
  List.filled_by(length, meter => F64(min(min(meter + 1, length - meter), ramp)) / F64(ramp))
}

fn scaled(amount: Int, part: F64) -> Int { (F64(amount) * part).ceil().to_int_clamped() }
