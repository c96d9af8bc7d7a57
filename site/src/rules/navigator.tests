import ./class { club, masters }
import ./stage
import ./survey { Slice }

// A left hairpin at 220..230, and then an easy right at 240..260.
fn navigator() -> Navigator {
  left = List.filled(100, Slice {}) + List.filled(10, Slice { turn: 60 })
  right = List.filled(10, Slice {}) + List.filled(20, Slice { turn: -10 })
  Navigator(Road(left + right), stage.code_of(club(1)))
}

fn driven_to(end: Int, speed: Speed) -> Navigator {
  var navigator = navigator()
  for meter in start_line..=end { navigator.follow(meter, speed) }
  navigator
}

test "a faster car hears each call from further away" {
  expect driven_to(300, 5).calls.map(call => call.said_at) == [165, 185]
  expect driven_to(300, 20).calls.map(call => call.said_at) == [140, 160]
  expect driven_to(300, 38).calls.map(call => call.said_at) == [86, 106]
}

test "a burst of speed brings both calls at once, in road order" {
  var navigator = driven_to(120, 5)
  navigator.follow(121, 38)
  expect navigator.calls.map(call => call.note.feature.warning()) == ["Hairpin left", "Easy right"]
}

test "going back and coming again doesn't repeat a call" {
  var navigator = driven_to(170, 5)
  for meter in 100..=170 { navigator.follow(meter, 5) }
  expect navigator.calls.size == 1
}

test "a call stays on show until the car is out of its bend" {
  expect driven_to(229, 20).calls_to_come().map(call => call.note.start) == [220, 240]
  expect driven_to(230, 20).calls_to_come().map(call => call.note.start) == [240]
}

// The road is straight up to meter 220, and then has these slices.
fn approach(slices: [Slice], end: Int, speed: Speed) -> Navigator {
  var navigator = Navigator(Road(List.filled(100, Slice {}) + slices), stage.code_of(masters(1)))
  for meter in start_line..=end { navigator.follow(meter, speed) }
  navigator
}

test "a bend that tightens is called once, and timed from its gentle start" {
  (speed, meters_before) = each((5, 55), (25, 95), (40, 140))
  bend = List.filled(30, Slice { turn: 12 }) + List.filled(30, Slice { turn: 66 })
  expect approach(bend, 300, speed).calls.map(call => (call.note.feature.warning(), call.said_at))
    == [("Left tightens", 220 - meters_before)]
}

test "both calls of a linked pair are on show as a car enters the first" {
  pair = List.filled(60, Slice { turn: 12 }) + List.filled(40, Slice { turn: -40 })
  expect approach(pair, 220, 25).calls_to_come().map(call => call.note.feature.warning())
    == ["Easy left", "Tight right"]
}
