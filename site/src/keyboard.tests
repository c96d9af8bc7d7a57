import random
import test_tabs { BrowserTab, css, role, wait }
import ./helpers {
  harmless, is_sound_on, meaning, open_after_three_seconds, open_notebook, open_title,
  pause_and_open, rally_after, rows, speed_of, start_rally, text_of, wait_for_stop, wait_until,
}
import ./rules/car { Controls }
import ./rules/class { club, masters }
import ./rules/feature { all_features }
import ./views/times

with test_tabs

// The keys that drive the car.

test control_for {
  "KeyW" => some(:throttle)
  "KeyA" => some(:left)
  "KeyS" => some(:brake)
  "KeyD" => some(:right)
  "KeyQ" => none
}

test "the arrows steer the way that they point" {
  (key, wall_x, gravel_x) = each(("left", 220.0, 600.0), ("right", 420.0, 40.0))
  tab = start_rally()
  tab.key_down("up")
  wait(4500ms)
  tab.key_down(key)
  wait(700ms)
  tab.key_up(key)
  wait(2s)

  // The car is now against that wall, so the gravel is all on its other side.
  (beyond_wall, across_road) =
    (tab.color_at(css("canvas"), wall_x, 390.0), tab.color_at(css("canvas"), gravel_x, 390.0))
  expect beyond_wall.g > beyond_wall.r and across_road.r > across_road.g
}

test "the brake and the handbrake slow the car far more than lifting off does" {
  set_time_limit(120s)

  // Coasting loses 2 meters a second each second, and these add 12 and 11.
  (key, loss) = each(("q", 7), ("down", 50), ("s", 50), ("space", 47))
  tab = start_rally()
  tab.key_down("up")
  wait(6s)
  tab.key_up("up")
  before = speed_of(tab)
  tab.key_down(key)
  wait(1s)
  expect (before - speed_of(tab) - loss).abs() <= 1
}

test "letting go of one throttle key doesn't let go of the other" {
  tab = start_rally()
  tab.key_down("up")
  tab.key_down("w")
  tab.key_up("up")
  wait(5s)
  expect speed_of(tab) > 50
}

test "the handbrake key doesn't press the button that was last clicked" {
  tab = start_rally()
  tab.click("Sound")
  tab.press("space")
  expect not is_sound_on(tab)
}

test "with Ctrl down, a key neither drives nor pauses" {
  set_time_limit(120s)
  tab = start_rally()
  tab.key_down("ctrl")
  tab.key_down("up")
  wait_until(tab, "0:03.00")
  expect speed_of(tab) == 0
  tab.press("p")
  expect tab.count(role(:dialog)) == 0
}

// Keys that are held, or let go, away from the road.

test "a pause stops the clock, and a key that's held through it still counts" {
  tab = start_rally()
  tab.key_down("up")
  wait(5s)
  tab.press(each("escape", "p"))
  (time, speed) = (text_of(tab, "#time"), speed_of(tab))
  wait(2s)
  expect text_of(tab, "#time") == time and speed > 50
  tab.click("Carry on")
  wait(1s)
  expect text_of(tab, "#time") > time and speed_of(tab) > speed
}

// Holds ↑ from the countdown, and leaves it down.
fn pause_at_three_seconds() -> BrowserTab {
  tab = start_rally()
  tab.key_down("up")
  wait_until(tab, "0:03.00")
  tab.press("p")
  expect text_of(tab, "#time") == "0:03.00" and speed_of(tab) == 92
  tab
}

fn speed_at_four_seconds(tab: BrowserTab) -> Int {
  wait_until(tab, "0:04.00")
  expect text_of(tab, "#time") == "0:04.00"
  speed_of(tab)
}

// Presses no key.
fn time_at_stop(tab: BrowserTab) -> Text {
  wait_for_stop(tab)
  tab.texts(css(".figures dd"))[0]
}

test "a key that's down when the pause ends counts at once" {
  set_time_limit(3m)
  (end, is_pressed_again) =
    each(("p", false), ("p", true), ("escape", false), ("Carry on", true), ("Restart", false))
  tab = pause_at_three_seconds()
  if is_pressed_again {
    tab.key_up("up")
    tab.key_down("up")
  }

  match end {
    "Carry on" => tab.click("Carry on")
    "Restart" => tab.click("Restart this stage")
    else => tab.press(end)
  }

  expect speed_at_four_seconds(tab) == 110
  if end is "p" | "Restart" and not is_pressed_again { expect time_at_stop(tab) == "2:47.64" }
}

test "a key that's let go in the notebook or in a guess's open list doesn't count" {
  set_time_limit(120s)
  is_in_list = each(false, true)
  tab = pause_at_three_seconds()
  tab.click("Notebook")
  if is_in_list {
    tab.press_in(meaning(harmless), "space")
    wait(200ms)
  }

  tab.key_up("up")
  if is_in_list { tab.press("enter") }
  tab.press("p")
  expect speed_at_four_seconds(tab) == 84
}

test "the Space that opens a guess's list at a stop doesn't leave the handbrake on" {
  set_time_limit(3m)
  tab = open_notebook(rally_after(club(1), 1))
  tab.press_in(meaning(harmless), "space")
  wait(500ms)
  tab.press("enter")
  tab.click("On to stage 2")
  tab.key_down("up")
  expect time_at_stop(tab) == "2:27.48"
}

test "leaving the tab pauses a stage, but not the title" {
  tab = open_title("/")
  tab.hide()
  tab.show()
  expect not tab.is_visible("A pause for tea")
  tab.click("Start the rally")
  tab.hide()
  tab.show()
  expect tab.is_visible("A pause for tea")
}

test "leaving the tab forgets the keys, and so do the browser's menu and a Mac's Command key" {
  set_time_limit(120s)
  tab = start_rally()
  tab.key_down("up")
  wait(5s)
  match each("tab", "menu", "command") {
    "menu" => tab.right_click(css("canvas"))
    "command" => tab.press("meta")
    else => {
      tab.hide()
      tab.show()
      tab.click("Carry on")
    }
  }

  speed = speed_of(tab)
  wait(1s)
  expect 50 < speed_of(tab) < speed
}

// The buttons that lead from the road to each other screen of a stage, and back again.
const detours: List<List<Text>> = [
  [],
  ["Pause", "Carry on"],
  ["Pause", "Notebook", "Back", "Carry on"],
  ["Pause", "Give up the rally", "Keep rally 1", "Carry on"],
  ["Pause", "Restart this stage"],
]

// Presses or lets go of a key.
fn flip_a_key(tab: BrowserTab, edit down: Set<Text>, draw: Int) {
  key = ["up", "up", "w", "left", "d", "down"][draw]
  if down.has(key) {
    _ = down.swap_remove(key)
    tab.key_up(key)
  } else {
    down.add(key)
    tab.key_down(key)
  }
}

test "the car goes by the keys that are down, on whichever screen they were pressed or let go" {
  set_time_limit(5m)
  var dice = random.new(each(1, 2))
  var rally = rally_after(club(1), 1)
  var down = Set<Text>()
  tab = open_notebook(rally)
  tab.set_frame_rate(4)
  tab.key_down("w")
  down.add("w")
  tab.click("On to stage 2")
  rally.start_next_stage()
  for _ in 0..20 {
    // This is longer than a countdown, so that the stopwatch says how far the page has got.
    wait(if rally.run().ticks < 0 { 4s } else { 500ms })
    (time, steer) = (
      text_of(tab, "#time"),
      (if down.has("left") { 1.0 } else { 0.0 }) - (if down.has("d") { 1.0 } else { 0.0 }),
    )
    hands = Controls { throttle: down.has("up") or down.has("w"), brake: down.has("down"), steer }
    while times.stopwatch(rally.run().time()) < time { rally.tick(hands) }
    expect text_of(tab, "#speed") == (rally.run().car.speed * 3.6).to_fixed(0)

    flip_a_key(tab, edit down, dice.below(6))
    for button in detours[dice.below(detours.size)] {
      tab.click(button)
      if button == "Restart this stage" { rally.restart_stage() }
      if dice.below(2) == 0 { flip_a_key(tab, edit down, dice.below(6)) }
    }
  }
}

// P and Escape.

fn hold_down(tab: BrowserTab, key: Str, is_paused: Bool) {
  tab.key_down(key)
  for _ in 0..2 {
    expect tab.is_visible("A pause for tea") == is_paused
    tab.key_repeat(key)
  }

  tab.key_up(key)
  expect tab.is_visible("A pause for tea") == is_paused
}

test "each fresh press of a pause key starts or ends the pause, and its repeats never do" {
  set_time_limit(120s)
  tab = start_rally()
  for start in ["p", "escape"] {
    for end in ["p", "escape"] {
      for control in ["Carry on", "Restart this stage", "Give up the rally"] {
        hold_down(tab, start, is_paused: true)
        tab.focus(control)
        hold_down(tab, end, is_paused: false)
      }
    }
  }
}

test "a key that's still down from the drive doesn't end a pause, until it's pressed afresh" {
  set_time_limit(120s)
  tab = start_rally()
  for key in ["escape", "p", "space", "enter", "up", "down", "left", "right"] {
    tab.key_down(key)
    if not tab.is_visible("A pause for tea") { tab.click("Pause") }
    wait(600ms)
    tab.key_repeat(key)
    tab.key_up(key)
    expect tab.is_visible("A pause for tea")
    tab.press(key)
    if key is not ("escape" | "p" | "space" | "enter") { tab.click("Carry on") }
    expect not tab.is_visible("A pause for tea")
    wait(600ms)
  }
}

test "P ends the pause that it started, and the game goes on with the sound as it was left" {
  tab = open_title("/?rally=1")
  tab.press("m")
  tab.click("Start the rally")
  tab.press("p")
  tab.press("m")
  expect text_of(tab, ".pause li:last-child") == "M sound is on"
  tab.press("p")
  expect not tab.is_visible("A pause for tea") and is_sound_on(tab)
}

test "in the countdown nothing has been heard, and Escape goes back a step at a time" {
  set_time_limit(120s)
  tab = start_rally()
  tab.press(each("p", "escape"))
  tab.click("Notebook")
  expect rows(tab) == [] and tab.is_visible("Nothing has been heard yet.")
  expect not tab.is_visible("A pause for tea")

  tab.key_down("escape")
  tab.key_repeat("escape")
  tab.key_repeat("escape")
  tab.key_up("escape")
  expect tab.is_visible("A pause for tea") and tab.is_focused("Notebook")
  tab.press("escape")
  expect tab.count(role(:dialog)) == 0 and text_of(tab, ".notice") == "3"
  wait(1500ms)
  expect text_of(tab, ".notice") == "2"
}

test "P goes from the notebook to the road, and the next pause starts as usual" {
  set_time_limit(120s)
  tab = start_rally()
  pause_and_open(tab)
  tab.press("p")
  tab.key_down("up")
  wait(5s)
  expect tab.count(role(:dialog)) == 0 and speed_of(tab) > 50
  tab.press("p")
  expect tab.is_focused("Carry on")
}

test "a P that's held, or is with Ctrl, doesn't go from the notebook to the road" {
  set_time_limit(120s)
  tab = start_rally()
  tab.key_down("p")
  tab.click("Notebook")
  tab.key_repeat("p")
  tab.key_up("p")
  tab.press("ctrl+p")
  expect tab.is_visible("Your notebook")
}

test "P goes to the road from a guess too, unless it's part of the warning that's being typed" {
  set_time_limit(120s)
  tab = start_rally()
  open_after_three_seconds(tab)
  for (letters, delay, warning) in [
    ("h", 0s, "Hairpin left"),
    ("hairpin", 0s, "Hairpin left"),
    ("jump", 0s, "Jump"),
    ("jum", 2s, "Jump"),
    ("m", 0s, "Medium left"),
  ] {
    tab.type(meaning(harmless), "No idea yet")
    tab.focus(meaning(harmless))
    for letter in letters.chars { tab.press("{letter}") }
    wait(delay)
    expect rows(tab) == [harmless]
    tab.press("p")
    expect tab.count(role(:dialog)) == 0 and text_of(tab, ".pencil") == "{warning} ?"
    expect is_sound_on(tab)
    pause_and_open(tab)
  }
}

// A capital is typed with Shift, which the page hears as a key of its own.
fn spell(tab: BrowserTab, letters: Str) {
  for letter in letters.chars {
    is_capital = letter is 'A'..='Z'
    if is_capital { tab.key_down("shift") }
    tab.press(if letter == ' ' { "space" } else { "{letter}" })
    if is_capital { tab.key_up("shift") }
  }
}

test "Water Splash can be typed with both its capitals, and P alone then goes to the road" {
  set_time_limit(120s)
  tab = open_notebook(rally_after(club(1), 1))
  tab.click("On to stage 2")
  pause_and_open(tab)
  tab.focus(meaning(harmless))
  spell(tab, "Water Splash")
  expect tab.count(role(:dialog)) == 1 and tab.value(meaning(harmless)) == "Water splash"
  wait(2s)
  tab.press("p")
  expect tab.count(role(:dialog)) == 0
}

test "every warning is chosen by typing it in any mix of capitals, and the notebook stays open" {
  set_time_limit(5m)
  case_key = each("shift", "capslock")
  var dice = random.new(1)
  tab = open_notebook(rally_after(masters(1), 1))
  tab.click("On to stage 2")
  pause_and_open(tab)
  for feature in all_features {
    warning = feature.warning()
    tab.focus(meaning(harmless))
    for letter in warning.lower_ascii().chars {
      key = if letter == ' ' { "space" } else { "{letter}" }
      if dice.below(2) == 0 {
        tab.press(key)
      } else if case_key == "shift" {
        tab.press("shift+{key}")
      } else {
        // A test has no Caps Lock key, so this is just the letter that it would make.
        tab.press(if letter == ' ' { key } else { key.upper_ascii() })
      }
    }

    expect tab.count(role(:dialog)) == 1 and tab.value(meaning(harmless)) == warning

    // Leaving the guess starts the next warning afresh.
    tab.press("tab")
  }

  tab.press_in(meaning(harmless), if case_key == "shift" { "shift+p" } else { "P" })
  expect tab.count(role(:dialog)) == 0
}

// M.

test "M on the title turns the sound off for the rally" {
  tab = open_title("/?rally=1")
  tab.press("m")
  tab.click("Start the rally")
  expect not is_sound_on(tab)
}

// Without a setting, the sound is on.
fn is_sound_stored_as_on(tab: BrowserTab) -> Bool { tab.stored(:local, "sound") != "false" }

// Wherever the focus is, a press of M switches the sound once, and the list says how it stands.
fn expect_m_to_work(tab: BrowserTab, place: Str) {
  for is_on in [false, true] {
    tab.key_down("m")
    tab.key_repeat("m")
    tab.key_up("m")
    expect is_sound_stored_as_on(tab) == is_on
    expect tab.texts(css("{place} [aria-label=Keys] li")).last()
      == if is_on { "M sound is on" } else { "M sound is off" }
  }
}

test "M switches the sound wherever it's listed, but not in a field" {
  set_time_limit(120s)
  tab = open_title("/?rally=1")
  for control in ["Start the rally", "Another rally", "The Baron"] {
    tab.focus(control)
    expect_m_to_work(tab, ".title")
  }

  tab.press("ctrl+m")
  tab.press_in("Rally number", "m")
  expect is_sound_stored_as_on(tab) and tab.value("Rally number").contains("m")

  tab.type("Rally number", "1")
  tab.click("Start the rally")
  expect_m_to_work(tab, ".reminder")
  tab.click("Pause")
  for control in ["Carry on", "Restart this stage", "Give up the rally"] {
    tab.focus(control)
    expect_m_to_work(tab, ".pause")
  }
}
