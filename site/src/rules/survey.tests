fn turning(turns: [i16]) -> List<Slice> { turns.map(turn => Slice { turn }) }

expect notes_for([]) == []
expect notes_for(turning([0, 4, -4, 0])) == []

test "a bend is graded by its sharpest meter, wherever that is" {
  expect notes_for(turning([0, 5, 12, 51, 0]))
    == [Note { feature: :bend(:left, :hairpin), start: 1, end: 4 }]
  expect notes_for(turning([-50, -6]))
    == [Note { feature: :bend(:right, :tight), start: 0, end: 2 }]
}

test "an S bend with no straight in it is two notes" {
  expect notes_for(turning([16, 16, -17])) == [
    Note { feature: :bend(:left, :easy), start: 0, end: 2 },
    Note { feature: :bend(:right, :medium), start: 2, end: 3 },
  ]
}

test "hazards are read from the road's height and width" {
  slices = [Slice { rise: 30 }, Slice { rise: -10 }, Slice {}, Slice { width: 500 }]
  expect notes_for(slices).map(note => (note.feature.warning(), note.start))
    == [("Jump", 0), ("Water splash", 1), ("Road narrows", 3)]
}
