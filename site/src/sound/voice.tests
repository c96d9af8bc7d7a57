import ../helpers { QuietVoice }
import ../rules/car { ticks_a_second }
import ../rules/class { club, masters }
import ../rules/rival { Rival }
import ../rules/road { Road, start_line }
import ../rules/run { Run }
import ../rules/stage { Leg, Stage }
import ../rules/survey { Slice }

test "calls that come together are all spoken, and a tighter bend in a higher voice"
    with Voice = QuietVoice {} {
  // These are four left bends, from the gentlest to the sharpest.
  turns: List<i16> = [10, 0, 20, 0, 40, 0, 60]
  var navigator = Navigator(Road(turns.map(turn => Slice { turn })), stage.code_of(club(1)))
  navigator.follow(start_line, 40)
  speak_new_calls(navigator, 0)
  expect Voice.say.calls.map(call => call.args.words) == [
    "Your handwriting is legible.",
    "Your handwriting is so pretty.",
    "Your handwriting is high art!",
    "I want your handwriting on my tomb!",
  ]

  pitches = Voice.say.calls.map(call => call.args.pitch)
  expect 0.0 < pitches[0] < pitches[1] < pitches[2] < pitches[3] <= 2.0
}

test "the same words are always spoken in the same voice, whatever they mean"
    with Voice = QuietVoice {} {
  for number in 1..=12 {
    id = masters(number)
    var navigator = Navigator(Stage(id, :dusk).road, stage.code_of(id))
    for meter in start_line..3000 { navigator.follow(meter, 0) }
    speak_new_calls(navigator, 0)
  }

  var pitches = Map<Text, F64>()
  for call in Voice.say.calls {
    expect pitches.get_or_insert(call.args.words, call.args.pitch) == call.args.pitch
  }

  expect Voice.say.calls.size == 12 * 17
}

// This is about 175 words a minute.
const letters_a_second = 16

// These rallies have calls only a second and a half apart, whose topics are their last words.
test "a voice of ordinary pace gets to the end of each call, before the car gets to its feature"
    with Voice = QuietVoice {} {
  (number, leg) = each((80, Leg.dusk), (115, Leg.dusk))
  var run = Run(Stage(club(number), leg), stage.code_of(club(number)))

  // The tick at which the voice is done with each call.
  var ends = List<Int>(), closest = 9999, last_call = -9999
  while not run.is_over() {
    run.tick(Rival.baron.controls(run.car, run.stage.road))
    if run.navigator.calls.size > ends.size {
      (hushes, busy_until) = (Voice.hush.calls.size, ends.last() else 0)
      speak_new_calls(run.navigator, ends.size)
      expect Voice.hush.calls.size == hushes or busy_until <= run.ticks
      letters = Voice.say.calls[ends.size].args.words.size
      ends.push(max(busy_until, run.ticks) + letters * ticks_a_second / letters_a_second)
      closest = min(closest, run.ticks - last_call)
      last_call = run.ticks
    }

    for i, end in ends {
      expect end < run.ticks or run.car.meter < run.stage.road.notes[i].start
    }
  }

  expect ends.size == run.stage.road.notes.size and closest < 160
}
