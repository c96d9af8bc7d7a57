import ../helpers { finish_flat_out }
import ./car { Controls }
import ./class { club, masters }

fn reloaded(rally: Rally) -> Rally {
  text = json.encode(Save.of(rally, :rival(:baron), Ghost.of(:baron, rally.id)))
  json.decode<Save>(text).rally()
}

test "a rally that's reloaded after each stage goes just as one that isn't" {
  var straight = Rally(each(club(1), club(4321), masters(1)))
  var broken = copy straight
  for _ in 0..3 {
    straight.start_next_stage()
    broken.start_next_stage()
    finish_flat_out(edit straight)
    finish_flat_out(edit broken)
    heard = straight.compliments_heard()
    unguessed = heard.filter(it => not straight.guesses.has(it))
    straight.guess(unguessed[0], :bend(:left, :tight))
    broken.guess(unguessed[0], :bend(:left, :tight))
    straight.ask(unguessed[1])
    broken.ask(unguessed[1])
    broken = reloaded(broken)
    expect broken.questions == straight.questions
    expect broken.questions_left() == straight.questions_left()
    expect broken.compliments_heard() == heard and broken.guesses == straight.guesses
    expect broken.runs.map(run => run.outcome()) == straight.runs.map(run => run.outcome())
  }

  expect broken.is_over() and broken.phrase_book() == straight.phrase_book()
  expect broken.guesses.size == 3 and broken.runs[0].crashes > 0
}

test "a saved ghost comes back with its name and its trails" {
  var rally = Rally(club(1))
  finish_flat_out(edit rally)
  ghost = Ghost.of(:duchess, club(1))
  expect Save.of(rally, :rival(:duchess), ghost).ghost() == ghost
  expect Save.of(rally, :own_best, ghost).ghost() == Ghost { ..ghost, name: "Your best" }
}

test "an hour on the start line doesn't make a save any larger" {
  var rally = Rally(club(1))
  for _ in 0..360_300 { rally.tick(Controls {}) }
  finish_flat_out(edit rally)
  expect reloaded(rally).run().trail().poses.size == 1
  expect reloaded(rally).time() == rally.time() > 360_000
}

fn save_of(rally: Rally) -> Save {
  Save.of(rally, :own_best, Ghost { name: "", trails: List.filled(3, rally.runs[0].trail()) })
}

test "the stage that's under way is never saved, however long it has taken or far it has got" {
  var rally = Rally(masters(1))
  finish_flat_out(edit rally)
  for _ in 0..2 {
    at_stop = save_of(rally)
    rally.start_next_stage()
    expect save_of(rally) == at_stop

    // If these 20 minutes counted, the finished stages would lose their trails.
    for _ in 0..120_300 { rally.tick(Controls {}) }
    while rally.run().finish_ticks is none { rally.tick(Controls { throttle: true }) }
    expect save_of(rally) == at_stop

    rally.restart_stage()
    finish_flat_out(edit rally)
    expect save_of(rally).stages == at_stop.stages + [rally.run().outcome()]
  }
}

test "a save with three questions at one stop can't be read" {
  var rally = Rally(masters(1))
  finish_flat_out(edit rally)
  text = json.encode(Save.of(rally, :rival(:baron), Ghost.of(:baron, rally.id)))
  question = `{"compliment":{"topic":"hair","warmth":"fond"},"stop":"dawn"}`
  count = each(2, 3)
  asked = text.replace(`"questions":[`, `"questions":[` + List.filled(count, question).join(","))
  expect asked != text and (json.try_decode<Save>(asked) is none) == (count == 3)
}
