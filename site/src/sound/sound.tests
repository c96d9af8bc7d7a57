import test_tabs { becomes_true, css, wait }
import ../helpers { QuietVoice, drive_flat_out, finish_stage, harmless, is_sound_on, start_rally }
import ../rules/class { club }
import ../rules/stage { Leg }

with test_tabs, Voice = QuietVoice {}

fn spoken() -> List<Text> { Voice.say.calls.map(call => call.args.words) }

// The words for each feature of a stage of rally 1, in road order.
fn script(leg: Leg) -> List<Text> {
  code = stage.code_of(club(1))
  stage.Stage(club(1), leg).road.notes.map(note => code.translate(note.feature).words())
}

test "each call is spoken once, even across a pause" {
  tab = start_rally()
  tab.key_down("up")
  wait(7s)
  tab.click("Pause")
  tab.click("Carry on")
  wait(500ms)
  expect spoken() == [harmless]
}

test "the sound stays off once it's turned off" {
  tab = start_rally()
  expect is_sound_on(tab)
  tab.press("m")
  tab.reload()
  tab.click("Start the rally")
  tab.key_down("up")
  wait(7s)
  expect not is_sound_on(tab)
  expect tab.count(css(".praise")) == 1 and Voice.say.calls.is_empty()
}

test "the voice says each call's own words as it's made, on one stage and the next" {
  set_time_limit(3m)
  tab = start_rally()
  dawn = script(:dawn)
  drive_flat_out(tab, club(1), :dawn, run => {
    expect spoken() == dawn[..run.navigator.calls.size]
  })

  expect spoken() == dawn and spoken().size == 12
  finish_stage(tab)
  tab.click("On to stage 2")
  tab.key_down("up")
  expect becomes_true(1m, () => spoken().size == 15)
  expect spoken()[12..] == script(:dusk)[..3]
}

test "a call that's made in the last frame before a pause is still spoken" {
  tab = start_rally()
  tab.key_down("up")

  // `becomes_true` can stop partway through a frame, where a real click can't come.
  while tab.count(css(".praise")) == 0 { wait(100ms) }
  tab.click("Pause")
  tab.click("Carry on")
  wait(500ms)
  expect spoken() == script(:dawn)[..1]
}

test "a stage that's restarted has its calls spoken again from the first" {
  tab = start_rally()
  for _ in 0..2 {
    tab.key_down("up")
    wait(7s)
    tab.key_up("up")
    tab.click("Pause")
    tab.click("Restart this stage")
  }

  expect spoken() == [harmless, harmless]
}

test "the voice is cut off when the sound goes off, and doesn't catch up later" {
  tab = start_rally()
  tab.key_down("up")
  hushes = Voice.hush.calls.size
  tab.press("m")
  expect Voice.hush.calls.size == hushes + 1
  wait(7s)
  tab.press("m")
  expect becomes_true(1m, () => not spoken().is_empty())
  expect spoken() == [script(:dawn)[1]]
}
