import ./class { club, masters }
import ./ghost { Ghost }
import ./rival { Rival }
import ./save { Save }

fn finish_as_the_baron(edit rally: Rally) {
  while not rally.run().is_over() {
    controls = Rival.baron.controls(rally.run().car, rally.run().stage.road)
    rally.tick(controls)
  }
}

test "a rally is three stages, and none can be skipped" {
  var rally = Rally(club(12))
  for leg in Leg.all {
    rally.start_next_stage()
    rally.start_next_stage()
    expect rally.run().stage.leg == leg and not rally.is_over()
    finish_as_the_baron(edit rally)
  }

  rally.start_next_stage()
  expect rally.is_over() and rally.runs.size == 3
  expect rally.time() == rally.runs[0].time() + rally.runs[1].time() + rally.runs[2].time()
  expect rally.phrase_book().map(entry => rally.times_heard(entry.compliment))
    == [4, 5, 4, 4, 4, 5, 4, 4, 3, 2, 2]
}

test "the notebook has only what has been heard" {
  var rally = Rally(club(12))
  expect rally.compliments_heard() == []
  finish_as_the_baron(edit rally)
  expect Set.of(rally.compliments_heard())
    == Set.of(rally.run().navigator.calls.map(call => call.compliment))
}

test "restarting a stage keeps the guesses and the stages before it" {
  var rally = Rally(club(12))
  finish_as_the_baron(edit rally)
  first = rally.time()
  rally.guess(rally.compliments_heard()[0], :hazard(:jump))
  rally.start_next_stage()
  for _ in 0..900 { rally.tick(Controls { throttle: true }) }
  rally.restart_stage()
  expect rally.time() == first and rally.run().stage.leg == :dusk and rally.guesses.size == 1
}

test "the latest guess is the one that's marked" {
  var rally = Rally(club(12))
  (jump, ford) = (rally.code.translate(:hazard(:jump)), rally.code.translate(:hazard(:ford)))
  rally.guess(jump, :hazard(:ford))
  rally.guess(ford, :hazard(:ford))
  expect rally.phrase_book().filter(entry => entry.is_solved()).map(entry => entry.compliment)
    == [ford]
  rally.guess(jump, :hazard(:jump))
  rally.guess(ford, none)
  expect rally.phrase_book().filter(entry => entry.is_solved()).map(entry => entry.compliment)
    == [jump]
}

fn compliments_that_light(rally: Rally) -> Set<Compliment> {
  Set.of(rally.compliments_heard().filter(compliment => not rally.lit_by(compliment).is_empty()))
}

test "Club has no questions, and every compliment lights its map" {
  var rally = Rally(club(12))
  finish_as_the_baron(edit rally)
  rally.ask(rally.compliments_heard()[0])
  expect rally.questions_left() == 0 and rally.questions == []
  expect compliments_that_light(rally).size == 8
}

test "nothing can be asked during a stage" {
  var rally = Rally(masters(1))
  rally.ask(rally.code.translate(:bend(:left, :easy)))
  expect rally.questions_left() == 0 and rally.questions == []
}

// Rally 1's first bend starts at meter 122, and the driver can see 48 meters.
test "during a stage, a compliment lights only as much of its bend as the fog has shown" {
  var rally = Rally(club(1))
  bend = rally.run().stage.road.notes[0]
  sights: List<(Int, List<Note>)> = [
    (74, []),
    (75, [Note { ..bend, end: 123 }]),
    (90, [Note { ..bend, end: 138 }]),
    (bend.end - 48, [bend]),
  ]
  for (meter, lit) in sights {
    while rally.run().car.meter < meter { rally.tick(Controls { throttle: true }) }
    expect rally.compliments_heard().map(compliment => rally.lit_by(compliment)) == [lit]
  }
}

type Step = ask(row: u8) | guess(row: u8) | reload | drive_again | drive_on
type Steps = List<Step> where it.size <= 16

test "whatever the player does, the map answers just two new questions at each stop" (
  steps: Steps,
) {
  set_time_limit(120s)
  var rally = Rally(masters(2)), known = Set<Compliment>(), left = 2
  finish_as_the_baron(edit rally)
  for step in steps + [:ask(0), :ask(1), :ask(0), :ask(2)] {
    heard = rally.compliments_heard()
    match step {
      :ask(row) => {
        compliment = heard[Int(row) % heard.size]
        rally.ask(compliment)
        if left > 0 and not known.has(compliment) {
          known.add(compliment)
          left -= 1
        }
      }
      :guess(row) => rally.guess(heard[Int(row) % heard.size], :bend(:left, :easy))
      :reload => {
        ghost = Ghost { name: "", trails: List.filled(3, rally.run().trail()) }
        rally = Save.of(rally, :own_best, ghost).rally()
      }
      :drive_again => rally.restart_stage()
      :drive_on => {
        if rally.runs.size < 3 { left = 2 }
        rally.start_next_stage()
      }
    }

    finish_as_the_baron(edit rally)
    expect compliments_that_light(rally) == known and rally.questions_left() == left
  }
}
