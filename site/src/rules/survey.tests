fn turning(turns: [i16]) -> List<Slice> { turns.map(turn => Slice { turn }) }

expect notes_for([]) == []
expect notes_for(turning([0, 4, -4, 0])) == []

test "a bend is graded by its sharpest meter, wherever that is" {
  expect notes_for(turning([0, 5, 12, 51, 0]))
    == [Note { feature: :bend(:left, :hairpin), start: 1, end: 4 }]
  expect notes_for(turning([-50, -6]))
    == [Note { feature: :bend(:right, :tight), start: 0, end: 2 }]
}

test "an S bend with no straight in it is two notes" {
  expect notes_for(turning([16, 16, -17])) == [
    Note { feature: :bend(:left, :easy), start: 0, end: 2 },
    Note { feature: :bend(:right, :medium), start: 2, end: 3 },
  ]
}

test "hazards are read from the road's height and width" {
  slices = [Slice { rise: 30 }, Slice { rise: -10 }, Slice {}, Slice { width: 500 }]
  expect notes_for(slices).map(note => (note.feature.warning(), note.start))
    == [("Jump", 0), ("Water splash", 1), ("Road narrows", 3)]
}

test "a bend tightens exactly when it's easy for 30 meters, and then becomes a hairpin" {
  (parts, left, right): (List<(Int, i16)>, Text, Text) = each(
    ([(30, 16), (20, 51)], "Left tightens", "Right tightens"),
    ([(30, 5), (1, 51)], "Left tightens", "Right tightens"),
    ([(60, 10), (9, 40), (9, 66), (9, 10)], "Left tightens", "Right tightens"),
    ([(29, 16), (1, 17), (20, 51)], "Hairpin left", "Hairpin right"),
    ([(1, 17), (40, 10), (20, 66)], "Hairpin left", "Hairpin right"),
    ([(40, 16), (20, 50)], "Tight left", "Tight right"),
    ([(40, 16)], "Easy left", "Easy right"),
  )
  (sign, warning): (i16, Text) = each((1, left), (-1, right))

  // The wandering before it doesn't count toward the 30 meters.
  bend = parts.flat_map(((meters, turn)) => List.filled(meters, sign * turn))
  notes = notes_for(turning(List.filled(10, sign * 4) + bend))
  expect notes.map(note => (note.feature.warning(), note.start, note.end))
    == [(warning, 10, 10 + bend.size)]
}
