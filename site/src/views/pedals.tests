import test_tabs { BrowserTab, css, wait }
import ../helpers { is_sound_on, open_title_on_phone, speed_of, text_of }

with test_tabs

fn start_on_phone() -> BrowserTab {
  tab = open_title_on_phone(frame_rate: 4)
  tab.tap("Start the rally")
  tab
}

fn press_go(tab: BrowserTab) { tab.finger_down(css("#pedals"), 130.0, 40.0) }

fn tap(tab: BrowserTab, button: Str) {
  tab.finger_down(button, 20.0, 20.0, finger: 3)
  tab.finger_up(finger: 3)
}

test "with a thumb on Go, the other works Sound and Pause" {
  set_time_limit(120s)
  tab = start_on_phone()
  press_go(tab)
  wait(4s)
  speed = speed_of(tab)
  tap(tab, "Sound")
  wait(1s)
  expect not is_sound_on(tab) and speed_of(tab) > speed > 0
  tap(tab, "Sound")
  expect is_sound_on(tab)
  tap(tab, "Pause")
  wait(1s)
  expect tab.is_visible("A pause for tea")
  tab.finger_up()
  wait(1s)
  expect tab.is_visible("A pause for tea")
}

// What the other fingers are doing during a tap.
type Others = nothing | on_go | on_both_pads | on_the_road | letting_go

fn put_down(tab: BrowserTab, others: Others) {
  match others {
    :nothing => {}
    :on_go | :letting_go => press_go(tab)
    :on_both_pads => {
      press_go(tab)
      tab.finger_down(css("#wheel"), 20.0, 40.0, finger: 2)
    }
    :on_the_road => tab.finger_down(css("canvas"), 200.0, 450.0)
  }
}

test "each button of the cockpit and the pause acts once for a tap, whatever other fingers do" {
  set_time_limit(3m)
  others = each(Others.all)
  tab = start_on_phone()
  for button in ["Carry on", "Restart this stage", "Notebook", "Give up the rally"] {
    wait(1500ms)
    put_down(tab, others)
    (was_on, pads) = (is_sound_on(tab), tab.count(css(".held")))
    tab.finger_down("Sound", 20.0, 20.0, finger: 3)
    if others == :letting_go { tab.finger_up() }
    tab.finger_up(finger: 3)
    wait(500ms)
    expect is_sound_on(tab) != was_on
    expect tab.count(css(".held")) == if others == :letting_go { 0 } else { pads }

    tap(tab, "Pause")
    wait(500ms)
    expect tab.is_visible("A pause for tea")
    tap(tab, button)
    wait(500ms)
    expect not tab.is_visible("A pause for tea")
    expect tab.is_visible("Your notebook") == (button == "Notebook")
    expect tab.is_visible("Start the rally") == (button == "Give up the rally")
    expect (text_of(tab, ".notice") == "3") == (button == "Restart this stage")

    if others is :on_go | :on_both_pads | :on_the_road { tab.finger_up() }
    if others == :on_both_pads { tab.finger_up(finger: 2) }
    expect tab.count(css(".held")) == 0
    if button == "Notebook" { tab.press("p") }
  }
}

test "a mouse and the keyboard act once too, and a finger that slides off doesn't" {
  set_time_limit(120s)
  tab = start_on_phone()
  tab.tap("Sound")
  expect not is_sound_on(tab)
  tab.click("Sound")
  expect is_sound_on(tab)
  tab.press_in("Sound", "enter")
  expect not is_sound_on(tab)

  press_go(tab)
  tab.finger_down("Sound", 20.0, 20.0, finger: 3)
  tab.finger_move("Sound", -80.0, 120.0, finger: 3)
  tab.finger_up(finger: 3)
  expect not is_sound_on(tab) and tab.count(css(".held")) == 1
}

test "a thumb that stays on Go counts after a pause, and one that's lifted in it doesn't" {
  set_time_limit(120s)
  is_lifted = each(false, true)
  tab = start_on_phone()
  press_go(tab)
  wait(4s)
  tap(tab, "Pause")
  speed = speed_of(tab)
  if is_lifted { tab.finger_up() }
  tap(tab, "Carry on")
  wait(1s)
  expect if is_lifted { speed_of(tab) < speed } else { speed_of(tab) > speed }
}

test "the pause's buttons are of one size, and evenly spaced" {
  set_time_limit(120s)
  tab = start_on_phone()
  tab.tap("Pause")
  boxes = tab.bounding_boxes(css(".pause button"))
  expect boxes.size == 4
  for i in 1..4 {
    expect boxes[i].width == boxes[0].width
      and (boxes[i].y - boxes[i - 1].y).is_near(boxes[1].y - boxes[0].y, 0.5)
  }
}

test "on a phone, a thumb works the pedals and can slide from one to the other" {
  tab = open_title_on_phone()
  expect not tab.overflows_horizontally(css(".title"))
  tab.tap("Start the rally")
  tab.finger_down(css("#pedals"), 130.0, 40.0)
  wait(5s)
  expect speed_of(tab) > 50
  tab.finger_move(css("#pedals"), 20.0, 40.0)
  wait(2s)
  expect speed_of(tab) == 0 and tab.count(css(".held")) == 1
  tab.finger_up()
  expect tab.count(css(".held")) == 0
}

test "a thumb steers the way that its half of the pad points, until it's interrupted" {
  set_time_limit(120s)
  (part, nth) = each((0.2, 1), (0.8, 2))
  tab = open_title_on_phone(width: 640, height: 400)
  tab.tap("Start the rally")
  tab.key_down("up")
  wait(4500ms)
  tab.finger_down(css("#wheel"), part * tab.bounding_box(css("#wheel")).width, 40.0)
  wait(700ms)
  expect tab.count(css("#wheel .held:nth-child({nth})")) == 1
  tab.cancel_touch()
  expect tab.count(css("#wheel .held")) == 0
  wait(2s)
  expect wall_beside_car(tab) == if nth == 1 { "left" } else { "right" }
}

// Once the car is against a wall, the gravel is all on its other side.
fn wall_beside_car(tab: BrowserTab) -> Str {
  [left, right] = [40.0, 600.0].map(x => tab.color_at(css("canvas"), x, 390.0)) else panic("two")
  match (left.r > left.g, right.r > right.g) {
    (false, true) => "left"
    (true, false) => "right"
    else => "neither"
  }
}
