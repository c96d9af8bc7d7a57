import random
import test_tabs { BrowserTab, css, wait }
import ./helpers {
  harmless, is_sound_on, meaning, open_title, open_title_on_phone, speed_of, start_rally, text_of,
  wait_for_stop, wait_until,
}
import ./rules/class { club }
import ./views/times

test for_key {
  "KeyW" => some(:throttle)
  "KeyA" => some(:left)
  "KeyS" => some(:brake)
  "KeyD" => some(:right)
  "KeyQ" => none
}

test "the brake and the handbrake slow the car far more than lifting off does" with test_tabs {
  set_time_limit(120s)

  // Coasting loses 2 meters a second each second, and these add 12 and 11.
  (key, loss) = each(("q", 7), ("down", 50), ("s", 50), ("space", 47))
  tab = start_rally()
  tab.key_down("up")
  wait(6s)
  tab.key_up("up")
  before = speed_of(tab)
  tab.key_down(key)
  wait(1s)
  expect (before - speed_of(tab) - loss).abs() <= 1
}

test "a thumb steers the way that its half of the pad points, until it's interrupted"
    with test_tabs {
  set_time_limit(120s)
  (part, nth) = each((0.2, 1), (0.8, 2))
  tab = open_title_on_phone(width: 640, height: 400)
  tab.tap("Start the rally")
  tab.key_down("up")
  wait(4500ms)
  tab.finger_down(css("#wheel"), part * tab.bounding_box(css("#wheel")).width, 40.0)
  wait(700ms)
  expect tab.count(css("#wheel .held:nth-child({nth})")) == 1
  tab.cancel_touch()
  expect tab.count(css("#wheel .held")) == 0
  wait(2s)
  expect wall_beside_car(tab) == if nth == 1 { "left" } else { "right" }
}

// Once the car is against a wall, the gravel is all on its other side.
fn wall_beside_car(tab: BrowserTab) -> Str {
  [left, right] = [40.0, 600.0].map(x => tab.color_at(css("canvas"), x, 390.0)) else panic("two")
  match (left.r > left.g, right.r > right.g) {
    (false, true) => "left"
    (true, false) => "right"
    else => "neither"
  }
}

test "a key that's still down from the drive doesn't end a pause, until it's pressed afresh"
    with test_tabs {
  set_time_limit(120s)
  tab = start_rally()
  for key in ["escape", "p", "space", "enter", "up", "down", "left", "right"] {
    tab.key_down(key)
    if not tab.is_visible("A pause for tea") { tab.click("Pause") }
    wait(600ms)
    tab.key_repeat(key)
    tab.key_up(key)
    expect tab.is_visible("A pause for tea")
    tab.press(key)
    if key is not ("escape" | "p" | "space" | "enter") { tab.click("Carry on") }
    expect not tab.is_visible("A pause for tea")
    wait(600ms)
  }
}

test "M on the title turns the sound off for the rally" with test_tabs {
  tab = open_title("/?rally=1")
  tab.press("m")
  tab.click("Start the rally")
  expect not is_sound_on(tab)
}

// Without a setting, the sound is on.
fn is_sound_stored_as_on(tab: BrowserTab) -> Bool { tab.stored(:local, "sound") != "false" }

// Wherever the focus is, a press of M switches the sound once, and the list says how it stands.
fn expect_m_to_work(tab: BrowserTab, place: Str) {
  for is_on in [false, true] {
    tab.key_down("m")
    tab.key_repeat("m")
    tab.key_up("m")
    expect is_sound_stored_as_on(tab) == is_on
    expect tab.texts(css("{place} [aria-label=Keys] li")).last()
      == if is_on { "M sound is on" } else { "M sound is off" }
  }
}

test "M switches the sound wherever it's listed, but not in a field" with test_tabs {
  set_time_limit(120s)
  tab = open_title("/?rally=1")
  for control in ["Start the rally", "Another rally", "The Baron"] {
    tab.focus(control)
    expect_m_to_work(tab, ".title")
  }

  tab.press("ctrl+m")
  tab.press_in("Rally number", "m")
  expect is_sound_stored_as_on(tab) and tab.value("Rally number").contains("m")

  tab.type("Rally number", "1")
  tab.click("Start the rally")
  expect_m_to_work(tab, ".reminder")
  tab.click("Pause")
  for control in ["Carry on", "Restart this stage", "Give up the rally"] {
    tab.focus(control)
    expect_m_to_work(tab, ".pause")
  }
}

test "P ends the pause that it started, and the game goes on with the sound as it was left"
    with test_tabs {
  tab = open_title("/?rally=1")
  tab.press("m")
  tab.click("Start the rally")
  tab.press("p")
  tab.press("m")
  expect text_of(tab, ".pause li:last-child") == "M sound is on"
  tab.press("p")
  expect not tab.is_visible("A pause for tea") and is_sound_on(tab)
}

test "each fresh press of a pause key starts or ends the pause, and its repeats never do"
    with test_tabs {
  set_time_limit(120s)
  tab = start_rally()
  for start in ["p", "escape"] {
    for end in ["p", "escape"] {
      for control in ["Carry on", "Restart this stage", "Give up the rally"] {
        hold_down(tab, start, is_paused: true)
        tab.focus(control)
        hold_down(tab, end, is_paused: false)
      }
    }
  }
}

fn hold_down(tab: BrowserTab, key: Str, is_paused: Bool) {
  tab.key_down(key)
  for _ in 0..2 {
    expect tab.is_visible("A pause for tea") == is_paused
    tab.key_repeat(key)
  }

  tab.key_up(key)
  expect tab.is_visible("A pause for tea") == is_paused
}

// Holds ↑ from the countdown, and leaves it down.
fn pause_at_three_seconds() -> BrowserTab {
  tab = start_rally()
  tab.key_down("up")
  wait_until(tab, "0:03.00")
  tab.press("p")
  expect text_of(tab, "#time") == "0:03.00" and speed_of(tab) == 92
  tab
}

fn speed_at_four_seconds(tab: BrowserTab) -> Int {
  wait_until(tab, "0:04.00")
  expect text_of(tab, "#time") == "0:04.00"
  speed_of(tab)
}

// Presses no key.
fn time_at_stop(tab: BrowserTab) -> Text {
  wait_for_stop(tab)
  tab.texts(css(".figures dd"))[0]
}

test "a key that's down when the pause ends counts at once" with test_tabs {
  set_time_limit(3m)
  (end, is_pressed_again) =
    each(("p", false), ("p", true), ("escape", false), ("Carry on", true), ("Restart", false))
  tab = pause_at_three_seconds()
  if is_pressed_again {
    tab.key_up("up")
    tab.key_down("up")
  }

  match end {
    "Carry on" => tab.click("Carry on")
    "Restart" => tab.click("Restart this stage")
    else => tab.press(end)
  }

  expect speed_at_four_seconds(tab) == 110
  if end is "p" | "Restart" and not is_pressed_again { expect time_at_stop(tab) == "2:47.64" }
}

test "a key that's let go in the notebook or in a guess's open list doesn't count" with test_tabs {
  set_time_limit(120s)
  is_in_list = each(false, true)
  tab = pause_at_three_seconds()
  tab.click("Notebook")
  if is_in_list {
    tab.press_in(meaning(harmless), "space")
    wait(200ms)
  }

  tab.key_up("up")
  if is_in_list { tab.press("enter") }
  tab.press("p")
  expect speed_at_four_seconds(tab) == 84
}

// The buttons that lead from the road to each other screen of a stage, and back again.
const detours: List<List<Text>> = [
  [],
  ["Pause", "Carry on"],
  ["Pause", "Notebook", "Back", "Carry on"],
  ["Pause", "Give up the rally", "Keep rally 1", "Carry on"],
  ["Pause", "Restart this stage"],
]

// Presses or lets go of a key.
fn flip_a_key(tab: BrowserTab, edit down: Set<Text>, draw: Int) {
  key = ["up", "up", "w", "left", "d", "down"][draw]
  if down.has(key) {
    _ = down.swap_remove(key)
    tab.key_up(key)
  } else {
    down.add(key)
    tab.key_down(key)
  }
}

test "the car goes by the keys that are down, on whichever screen they were pressed or let go"
    with test_tabs {
  set_time_limit(5m)
  var dice = random.new(each(1, 2))
  var rally = helpers.rally_after(club(1), 1)
  var down = Set<Text>()
  tab = helpers.open_notebook(rally)
  tab.set_frame_rate(4)
  tab.key_down("w")
  down.add("w")
  tab.click("On to stage 2")
  rally.start_next_stage()
  for _ in 0..20 {
    // This is longer than a countdown, so that the stopwatch says how far the page has got.
    wait(if rally.run().ticks < 0 { 4s } else { 500ms })
    (time, steer) = (
      text_of(tab, "#time"),
      (if down.has("left") { 1.0 } else { 0.0 }) - (if down.has("d") { 1.0 } else { 0.0 }),
    )
    hands = Controls { throttle: down.has("up") or down.has("w"), brake: down.has("down"), steer }
    while times.stopwatch(rally.run().time()) < time { rally.tick(hands) }
    expect text_of(tab, "#speed") == (rally.run().car.speed * 3.6).to_fixed(0)

    flip_a_key(tab, edit down, dice.below(6))
    for button in detours[dice.below(detours.size)] {
      tab.click(button)
      if button == "Restart this stage" { rally.restart_stage() }
      if dice.below(2) == 0 { flip_a_key(tab, edit down, dice.below(6)) }
    }
  }
}
