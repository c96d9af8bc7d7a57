// Works out a road's pace notes by measuring it. Nothing here knows how the road was made.
import ./feature { Feature, Hazard, Severity, Side }

pub const usual_width = 900

// One meter of road. It turns left by `turn` thousandths of a radian, so 1000 / turn is its radius
// in meters. Its width, and its rise above the moor, are in centimeters.
//
// It does at most one of those things, since a meter has only one note, and a jump in the middle of
// a bend would go uncalled.
pub data Slice { turn: i16 = 0, width: Int = usual_width, rise: Int = 0 }
  where (turn == 0 and rise == 0) or (width == usual_width and (turn == 0 or rise == 0))

// The feature takes up the meters start..end.
pub data Note { feature: Feature, start: Size, end: Size }

// A road that turns less than this only wanders.
const least_bend = 5

// A hairpin is said to tighten if it's only easy for this many meters first.
const gentle_start = 30

type Shape = plain | curved(Side) | marked(Hazard)

fn shape_of(slice: Slice) -> Shape {
  if slice.turn >= least_bend { return :curved(:left) }
  if slice.turn <= -least_bend { return :curved(:right) }
  if slice.rise > 0 { return :marked(:jump) }
  if slice.rise < 0 { return :marked(:ford) }
  if slice.width < usual_width { :marked(:narrows) } else { :plain }
}

fn severity_of(turn: Int) -> Severity {
  if turn > 50 {
    :hairpin
  } else if turn > 30 {
    :tight
  } else if turn > 16 {
    :medium
  } else {
    :easy
  }
}

// How sharp a bend is at this meter. One that's straight counts as easy.
pub fn Slice.severity(self) -> Severity { severity_of(Int(@turn).abs()) }

pub fn notes_for(slices: [Slice]) -> List<Note> {
  claim are_notes_for(result, slices)

  var notes = List<Note>(), start: Size = 0
  while start < slices.size {
    invariant every note in notes { is_true(note, slices) and note.end <= start }
    invariant every meter in 0..start { is_plain(slices[meter]) or is_noted(meter, notes) }

    // The shape changes at `start`, so a note never begins partway through its feature.
    invariant if 0 < start < slices.size { shape_of(slices[start - 1]) != shape_of(slices[start]) }

    end = end_of_shape(slices, start)
    if feature_of(slices, start, end) is some(feature) { notes.push(Note { feature, start, end }) }
    start = end
  }

  notes
}

fn end_of_shape(slices: [Slice], start: Size) -> Size {
  require start < slices.size
  claim start < result <= slices.size
  claim every meter in start..result { shape_of(slices[meter]) == shape_of(slices[start]) }
  claim result == slices.size or shape_of(slices[result]) != shape_of(slices[start])

  var end = start + 1
  while end < slices.size and shape_of(slices[end]) == shape_of(slices[start]) { end += 1 }
  end
}

fn feature_of(slices: [Slice], start: Size, end: Size) -> Feature? {
  match shape_of(slices[start]) {
    :plain => none
    :marked(hazard) => :hazard(hazard)
    :curved(side) => bend_of(slices, side, start, end)
  }
}

fn bend_of(slices: [Slice], side: Side, start: Size, end: Size) -> Feature {
  severity = severity_of(sharpest_turn(slices, start, end))
  at_first = severity_of(sharpest_turn(slices, start, min(start + gentle_start, end)))
  if at_first == :easy and severity == :hairpin { :tightens(side) } else { :bend(side, severity) }
}

fn sharpest_turn(slices: [Slice], start: Size, end: Size) -> Int {
  require start < end <= slices.size
  claim every meter in start..end { Int(slices[meter].turn).abs() <= result }
  claim any meter in start..end { Int(slices[meter].turn).abs() == result }

  slices[start..end].map(slice => Int(slice.turn).abs()).max() else panic("a bend is never empty")
}

// The rest of this file says what good notes are, without using the code above.

pub spec fn are_in_road_order(notes: [Note]) -> Bool {
  every later in 0..notes.size {
    notes[later].start < notes[later].end
      and every earlier in 0..later { notes[earlier].end <= notes[later].start }
  }
}

// Every note is true, and nothing that needs a note is left out.
pub spec fn are_notes_for(notes: [Note], slices: [Slice]) -> Bool {
  are_in_road_order(notes)
    and (every note in notes { is_true(note, slices) })
    and every meter in 0..slices.size { is_plain(slices[meter]) or is_noted(meter, notes) }
}

// Nothing takes the driver by surprise: whatever a meter has, a note of that very kind covers it.
pub proof fn nothing_goes_unnoted(notes: [Note], slices: [Slice], meter: Size) {
  require are_notes_for(notes, slices) and meter < slices.size
  claim every hazard: Hazard {
    if is_part_of(slices[meter], :hazard(hazard)) {
      any note in notes {
        note.start <= meter < note.end and note.feature == :hazard(hazard)
      }
    }
  }

  claim if has_radius_under(slices[meter], 250) {
    any note in notes {
      note.start <= meter < note.end and match note.feature {
        :bend(side, severity) =>
          (side == :left) == (slices[meter].turn > 0) and Int(severity) >= grade(slices[meter])
        :tightens(side) => (side == :left) == (slices[meter].turn > 0)
        :hazard(_) => false
      }
    }
  }
}

spec fn is_noted(meter: Int, notes: [Note]) -> Bool {
  any note in notes { note.start <= meter < note.end }
}

// The feature is there all the way through the note, and doesn't go on beyond either end of it. A
// bend is graded by its sharpest meter, unless it tightens.
spec fn is_true(note: Note, slices: [Slice]) -> Bool {
  note.end <= slices.size
    and (every meter in note.start..note.end { is_part_of(slices[meter], note.feature) })
    and (note.start == 0 or not is_part_of(slices[note.start - 1], note.feature))
    and (note.end == slices.size or not is_part_of(slices[note.end], note.feature))
    and (note.feature is :tightens(_)) == does_tighten(note, slices)
    and if note.feature is :bend(_, severity) {
      (every meter in note.start..note.end { grade(slices[meter]) <= Int(severity) })
        and any meter in note.start..note.end { grade(slices[meter]) == Int(severity) }
    }
}

// Its first 30 meters are no sharper than easy, and it then becomes a hairpin.
spec fn does_tighten(note: Note, slices: [Slice]) -> Bool {
  (any meter in note.start + 30..note.end { grade(slices[meter]) == Int(Severity.hairpin) })
    and every meter in note.start..note.start + 30 { grade(slices[meter]) == Int(Severity.easy) }
}

spec fn is_part_of(slice: Slice, feature: Feature) -> Bool {
  match feature {
    :bend(:left, _) | :tightens(:left) => slice.turn > 0 and has_radius_under(slice, 250)
    :bend(:right, _) | :tightens(:right) => slice.turn < 0 and has_radius_under(slice, 250)
    :hazard(:jump) => slice.rise > 0
    :hazard(:ford) => slice.rise < 0
    :hazard(:narrows) => slice.width < 900
  }
}

spec fn is_plain(slice: Slice) -> Bool {
  not has_radius_under(slice, 250) and slice.rise == 0 and slice.width >= 900
}

// A hairpin's radius is under 20 meters, a tight bend's under 33, and a medium one's under 60.
spec fn grade(slice: Slice) -> Int {
  if has_radius_under(slice, 20) { return Int(Severity.hairpin) }
  if has_radius_under(slice, 33) { return Int(Severity.tight) }
  if has_radius_under(slice, 60) { Int(Severity.medium) } else { Int(Severity.easy) }
}

spec fn has_radius_under(slice: Slice, meters: Int) -> Bool {
  Int(slice.turn).abs() * meters > 1000
}
