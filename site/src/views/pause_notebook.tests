import test_tabs { BrowserTab, css, role, wait }
import ../helpers {
  QuietVoice, expect_map_to_stay_in_view, finish_stage, open_notebook, rally_after, speed_of,
  start_rally, text_of,
}
import ../rules/class { club, masters }
import ../sound/voice { Voice }

with test_tabs, Voice = QuietVoice {}

const dancing = "Your dancing harms nobody."

fn meaning(words: Str) -> Text { "Meaning of “{words}”" }
fn rows(tab: BrowserTab) -> List<Text> { tab.texts(css(".slip")) }

fn pause_and_open(tab: BrowserTab) {
  tab.press("p")
  tab.click("Notebook")
}

// Holds the throttle down from the countdown until the stopwatch says three seconds.
fn open_after_three_seconds(tab: BrowserTab) {
  tab.key_down("up")
  while text_of(tab, "#time") < "0:03.00" { wait(100ms) }
  tab.key_up("up")
  pause_and_open(tab)
}

test "in the countdown nothing has been heard, and Escape goes back a step at a time" {
  set_time_limit(120s)
  tab = start_rally()
  tab.press(each("p", "escape"))
  tab.click("Notebook")
  expect rows(tab) == [] and tab.is_visible("Nothing has been heard yet.")
  expect not tab.is_visible("A pause for tea")

  tab.key_down("escape")
  tab.key_repeat("escape")
  tab.key_repeat("escape")
  tab.key_up("escape")
  expect tab.is_visible("A pause for tea") and tab.is_focused("Notebook")
  tab.press("escape")
  expect tab.count(role(:dialog)) == 0 and text_of(tab, ".notice") == "3"
  wait(1500ms)
  expect text_of(tab, ".notice") == "2"
}

test "P goes from the notebook to the road, and the next pause starts as usual" {
  set_time_limit(120s)
  tab = start_rally()
  pause_and_open(tab)
  tab.press("p")
  tab.key_down("up")
  wait(5s)
  expect tab.count(role(:dialog)) == 0 and speed_of(tab) > 50
  tab.press("p")
  expect tab.is_focused("Carry on")
}

// The stopwatch, the gap, the speed, the cards, and where the car and the ghost have got to.
fn cockpit(tab: BrowserTab) -> List<Text?> {
  ["#time", "#gap", "#speed", ".praise .words", ".praise small"].map(it => some(text_of(tab, it)))
    + [".player", ".rival"].map(it => tab.attribute(css(".progress {it}"), "style"))
}

test "a guess is made by keyboard while everything stands still, and lasts until the phrase book" {
  set_time_limit(5m)
  tab = start_rally()
  open_after_three_seconds(tab)
  before = cockpit(tab)
  expect rows(tab) == [dancing] and not tab.is_visible("Nothing has been heard yet.")

  // The first Tab goes to the table itself.
  for key in ["tab", "tab", "down", "down", "down", "down"] { tab.press(key) }
  expect tab.value(meaning(dancing)) == "Hairpin left"
  wait(10s)
  tab.press("tab")
  expect tab.is_focused("Back")
  tab.key_down("enter")
  tab.key_repeat("enter")
  tab.key_up("enter")
  expect text_of(tab, "#time") == "0:03.00" and cockpit(tab) == before

  tab.click("Carry on")
  tab.key_down("up")
  wait(500ms)
  tab.key_up("up")
  expect text_of(tab, "#time") == "0:03.50" and text_of(tab, ".pencil") == "Hairpin left ?"
  expect Voice.say.calls.map(call => call.args.words) == [dancing]

  // These are the figures of a drive that was never paused.
  finish_stage(tab)
  expect text_of(tab, ".figures dd") == "2:47.64|+83.52|12"
  expect tab.value(meaning(dancing)) == "Hairpin left"
  for button in ["On to stage 2", "On to stage 3"] {
    tab.click(button)
    finish_stage(tab)
  }

  tab.click("Open the phrase book")
  expect tab.texts(css(".book td"))[12..15] == [dancing, "Easy right", "Hairpin left"]
  expect text_of(tab, ".book .lost") == "Hairpin left"
}

test "a guess outlasts a restart though its row doesn't, and stage 1 saves nothing" {
  set_time_limit(120s)
  tab = start_rally()
  open_after_three_seconds(tab)
  tab.type(meaning(dancing), "Hairpin left")
  tab.click("Back")
  tab.click("Restart this stage")
  pause_and_open(tab)
  expect rows(tab) == []
  tab.press("p")
  open_after_three_seconds(tab)
  expect text_of(tab, ".pencil") == "Hairpin left ?"
    and tab.value(meaning(dancing)) == "Hairpin left"

  tab.reload()
  expect tab.browser_messages() == ["Leave site?"] and tab.is_visible("Start the rally")
  expect tab.count(css(".carry-on")) == 0 and tab.stored(:unsent, "rally") is none
}

test "from stage 2, a guess outlasts a reload, and the stop is otherwise as it was" {
  set_time_limit(120s)
  (cardigan, garden) = ("Empires will fall for that cardigan!", "Your garden is well kept.")
  tab = open_notebook(rally_after(masters(1), 1))
  tab.click("Ask about “{dancing}”")
  (figures, rows_at_stop) = (text_of(tab, ".figures dd"), rows(tab))
  tab.click("On to stage 2")
  open_after_three_seconds(tab)
  expect rows(tab).size == 9 and tab.count(css(".patterns li")) == 3
  tab.type(meaning(cardigan), "Left tightens")
  tab.type(meaning(garden), "Hairpin right")

  tab.reload()
  tab.click("Carry on with Masters rally 1")
  expect tab.is_visible("Stage 1 of 3 complete") and text_of(tab, ".figures dd") == figures
  expect rows(tab) == rows_at_stop and rows_at_stop.size == 8
  expect text_of(tab, ".questions") == "1 question left"
  expect tab.value(meaning(garden)) == "Hairpin right"

  tab.click("On to stage 2")
  open_after_three_seconds(tab)
  expect tab.value(meaning(garden)) == "Hairpin right"
  tab.press("p")
  expect text_of(tab, ".praise .words") == cardigan and text_of(tab, ".pencil") == "Left tightens ?"
}

test "a guess in the pause that can't be saved is kept, and the notebook says so" {
  set_time_limit(120s)
  tab = open_notebook(rally_after(club(1), 1))
  tab.click("On to stage 2")
  pause_and_open(tab)
  expect tab.count(role(:alert)) == 0
  tab.set_storage_full(true)
  tab.type(meaning(dancing), "Jump")
  expect tab.value(meaning(dancing)) == "Jump" and tab.count(role(:alert)) == 1
}

test "in the pause, the map stays in view, and clear of whichever row is being guessed" {
  set_time_limit(120s)
  tab = open_notebook(rally_after(each(club(1), masters(1)), 2))
  tab.click("On to stage 3")
  pause_and_open(tab)
  expect_map_to_stay_in_view(tab)
}
