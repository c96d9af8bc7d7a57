import test_tabs { BrowserTab, css, wait }
import ../helpers {
  QuietVoice, ask_about, drive_flat_out, expect_map_to_stay_in_view, finish_stage, harmless,
  meaning, open_after_three_seconds, open_notebook, parts_lit_by, pause_and_open, rally_after, rows,
  rows_that_light, start_rally, swans, text_of, wait_until,
}
import ../rules/car { Controls }
import ../rules/class { RallyId, club, masters }
import ../rules/run { Run }
import ../rules/stage { Leg, Stage }
import ../rules/vector { Vector, turn_between }
import ../sound/voice { Voice }

with test_tabs, Voice = QuietVoice {}

// The stopwatch, the gap, the speed, the cards, and where the car and the ghost have got to.
fn cockpit(tab: BrowserTab) -> List<Text?> {
  ["#time", "#gap", "#speed", ".praise .words", ".praise small"].map(it => some(text_of(tab, it)))
    + [".player", ".rival"].map(it => tab.attribute(css(".progress {it}"), "style"))
}

test "a guess is made by keyboard while everything stands still, and lasts until the phrase book" {
  set_time_limit(5m)
  tab = start_rally()
  open_after_three_seconds(tab)
  before = cockpit(tab)
  expect rows(tab) == [harmless] and not tab.is_visible("Nothing has been heard yet.")

  // The first Tab goes to the table itself.
  for key in ["tab", "tab", "down", "down", "down", "down"] { tab.press(key) }
  expect tab.value(meaning(harmless)) == "Hairpin left"
  wait(10s)
  tab.press("tab")
  expect tab.is_focused("Back")
  tab.key_down("enter")
  tab.key_repeat("enter")
  tab.key_up("enter")
  expect text_of(tab, "#time") == "0:03.00" and cockpit(tab) == before

  tab.click("Carry on")
  tab.key_down("up")
  wait(500ms)
  tab.key_up("up")
  expect text_of(tab, "#time") == "0:03.50" and text_of(tab, ".pencil") == "Hairpin left ?"
  expect Voice.say.calls.map(call => call.args.words) == [harmless]

  // These are the figures of a drive that was never paused.
  finish_stage(tab)
  expect text_of(tab, ".figures dd") == "2:47.64|+83.52|12"
  expect tab.value(meaning(harmless)) == "Hairpin left"
  for button in ["On to stage 2", "On to stage 3"] {
    tab.click(button)
    finish_stage(tab)
  }

  tab.click("Open the phrase book")
  expect tab.texts(css(".book td"))[12..15] == [harmless, "Easy right", "Hairpin left"]
  expect text_of(tab, ".book .lost") == "Hairpin left"
}

// The map's points for each meter of the road, from meter 20.
fn road_on_map(tab: BrowserTab) -> List<Vector> {
  numbers = numbers_in(tab.attribute(css(".gravel"), "points") else panic("no road"))
  numbers.chunks(2).map(pair => Vector { x: pair[0], y: pair[1] })
}

fn numbers_in(text: Str) -> List<F64> {
  spaced = text.replace(",", " ").replace("(", " ").replace(")", " ")
  spaced.split(' ').list().filter_map(word => word.to_float())
}

// The marker is at the car's meter, and as far to the left of the road's direction as its nose is.
fn expect_marker(tab: BrowserTab, run: Run) {
  [x, y, degrees] = numbers_in(tab.attribute(css(".marker"), "transform") else "") else panic("bad")
  (road, at) = (road_on_map(tab), run.car.meter - 20)
  expect (road[at] - Vector { x, y }).length() < 0.1

  // The picture's y goes down, so an angle on it goes to the right.
  to_left = -turn_between((road[at + 4] - road[at - 4]).heading(), degrees.to_radians())
  askew = turn_between(run.stage.road.points[run.car.meter].heading, run.car.heading)
  expect to_left.is_near(askew, 0.06)
}

fn open_after_last_bend(tab: BrowserTab, id: RallyId, leg: Leg) {
  var run: Run? = none
  drive_flat_out(tab, id, leg, latest => run = latest)
  pause_and_open(tab)
  paused = run else panic("no run")
  road = paused.stage.road
  expect road.notes.all(note => note.end <= paused.car.meter < road.finish_line())
  expect_marker(tab, paused)
}

test "after the last bend, the marker is beyond it, and each row lights its bends" {
  set_time_limit(3m)
  tab = start_rally()
  open_after_last_bend(tab, club(1), :dawn)
  expect rows(tab).size == 8 and tab.texts(css(".flag text")) == ["Start", "Finish"]
  expect parts_lit_by(tab, "Your handwriting is so pretty.") == 2
  expect parts_lit_by(tab, swans) == 1

  tab.press("escape")
  tab.click("Carry on")
  finish_stage(tab)
  expect tab.count(css(".marker")) == 0
}

test "the marker points the way that the car does, when that isn't along the road" {
  set_time_limit(120s)
  (key, steer) = each(("left", 1.0), ("right", -1.0))
  var run = Run(Stage(club(1), :dawn), stage.code_of(club(1)))
  while run.ticks < 190 {
    run.tick(Controls { throttle: true, steer: if run.ticks < 150 { 0.0 } else { steer } })
  }

  tab = start_rally()
  tab.key_down("up")
  wait_until(tab, "0:01.50")
  tab.key_down(key)
  wait(400ms)
  pause_and_open(tab)
  expect text_of(tab, "#time") == "0:01.90" and run.car.heading * steer > 0.25
  expect_marker(tab, run)
}

test "in Masters, the pause lights only what was asked about, and has no questions" {
  set_time_limit(3m)
  tab = open_notebook(rally_after(masters(1), 1))
  tab.click(ask_about(harmless))
  tab.click("On to stage 2")
  open_after_last_bend(tab, masters(1), :dusk)
  expect rows(tab).size == 13 and tab.count(css("option")) == 13 * (1 + 13)
  expect tab.texts(css("dialog button")) == ["Back"]
  for words in rows(tab) {
    expect parts_lit_by(tab, words) == if words == harmless { 2 } else { 0 }
  }

  tab.click("Back")
  tab.click("Carry on")
  finish_stage(tab)
  expect text_of(tab, ".questions") == "2 questions left"
}

test "the map shows no road, sign, lit part or finish that's still in the fog" {
  set_time_limit(120s)
  (id, sight) = each((club(1), 42), (masters(1), 21))
  var rally = rally_after(id, 1)
  tab = open_notebook(rally)
  tab.click("On to stage 2")
  open_after_three_seconds(tab)
  rally.start_next_stage()
  while rally.run().time() < 300 { rally.tick(Controls { throttle: true }) }

  // The first feature has been called, but can't be seen yet.
  expect tab.count(css(".praise")) == 1
  expect road_on_map(tab).size == rally.run().car.meter + sight - 20
  expect tab.count(css(".sign")) == 0 and tab.texts(css(".flag text")) == ["Start"]
  expect rows_that_light(tab) == []
}

test "in the pause, the map stays in view, and clear of whichever row is being guessed" {
  set_time_limit(120s)
  tab = open_notebook(rally_after(each(club(1), masters(1)), 2))
  tab.click("On to stage 3")
  pause_and_open(tab)
  expect_map_to_stay_in_view(tab)
}

test "on the last stage, the pause still asks for guesses, and has none of a stop's other words" {
  set_time_limit(120s)
  tab = open_notebook(rally_after(club(1), 2))
  tab.click("On to stage 3")
  pause_and_open(tab)
  expect tab.texts(css(".notebook hgroup p")) == [
    "Stage 3 of 3, paused",
    "Pencil in a guess, and it'll show beside that compliment as you drive, right or wrong.",
  ]
  expect text_of(tab, ".notebook footer") == "Back" and tab.count(css(".figures")) == 0
}

test "the pause's hint explains the marker, and what lights the map in its class" {
  set_time_limit(120s)
  (id, lighting): (RallyId, Text) = each(
    (club(1), "Point at a compliment to see which parts of the road it was about."),
    (masters(1), "Only the compliments that you've asked about at a stop light up."),
  )
  tab = open_notebook(rally_after(id, 1))
  tab.click("On to stage 2")
  pause_and_open(tab)
  expect text_of(tab, ".hint")
    == "The blue arrow is your car, and the map ends where the fog begins. {lighting}"
}
