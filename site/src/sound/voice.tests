import ../helpers { QuietVoice }
import ../rules/road { Road, start_line }
import ../rules/stage
import ../rules/survey { Slice }

test "calls that come together are all spoken, and a tighter bend in a higher voice"
    with Voice = QuietVoice {} {
  // These are four left bends, from the gentlest to the sharpest.
  turns: List<i16> = [10, 0, 20, 0, 40, 0, 60]
  var navigator = Navigator(Road(turns.map(turn => Slice { turn })), stage.code_of(1))
  navigator.follow(start_line, 40)
  speak_new_calls(navigator, 0)
  expect Voice.say.calls.map(call => call.args.words) == [
    "Your handwriting is legible.",
    "Your handwriting is so pretty.",
    "Your handwriting is high art!",
    "I want your handwriting on my tomb!",
  ]

  pitches = Voice.say.calls.map(call => call.args.pitch)
  expect 0.0 < pitches[0] < pitches[1] < pitches[2] < pitches[3] <= 2.0
}
