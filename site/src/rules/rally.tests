import ./class { club }
import ./rival { Rival }

fn finish_stage(edit rally: Rally) {
  while not rally.run().is_over() {
    controls = Rival.baron.controls(rally.run().car, rally.run().stage.road)
    rally.tick(controls)
  }
}

test "a rally is three stages, and none can be skipped" {
  var rally = Rally(club(12))
  for leg in Leg.all {
    rally.start_next_stage()
    rally.start_next_stage()
    expect rally.run().stage.leg == leg and not rally.is_over()
    finish_stage(edit rally)
  }

  rally.start_next_stage()
  expect rally.is_over() and rally.runs.size == 3
  expect rally.time() == rally.runs[0].time() + rally.runs[1].time() + rally.runs[2].time()
  expect rally.phrase_book().map(entry => rally.times_heard(entry.compliment))
    == [4, 5, 4, 4, 4, 5, 4, 4, 3, 2, 2]
}

test "the notebook has only what has been heard" {
  var rally = Rally(club(12))
  expect rally.compliments_heard() == []
  finish_stage(edit rally)
  expect Set.of(rally.compliments_heard())
    == Set.of(rally.run().navigator.calls.map(call => call.compliment))
}

test "restarting a stage keeps the guesses and the stages before it" {
  var rally = Rally(club(12))
  finish_stage(edit rally)
  first = rally.time()
  rally.guess(rally.compliments_heard()[0], :hazard(:jump))
  rally.start_next_stage()
  for _ in 0..900 { rally.tick(Controls { throttle: true }) }
  rally.restart_stage()
  expect rally.time() == first and rally.run().stage.leg == :dusk and rally.guesses.size == 1
}

test "the latest guess is the one that's marked" {
  var rally = Rally(club(12))
  (jump, ford) = (rally.code.translate(:hazard(:jump)), rally.code.translate(:hazard(:ford)))
  rally.guess(jump, :hazard(:ford))
  rally.guess(ford, :hazard(:ford))
  expect rally.phrase_book().filter(entry => entry.is_solved()).map(entry => entry.compliment)
    == [ford]
  rally.guess(jump, :hazard(:jump))
  rally.guess(ford, none)
  expect rally.phrase_book().filter(entry => entry.is_solved()).map(entry => entry.compliment)
    == [jump]
}
