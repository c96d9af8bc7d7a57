import test_tabs { BrowserTab, css, open_blank_tab, wait }
import ../helpers { speed_of }

with test_tabs

fn start_on_phone() -> BrowserTab {
  tab = open_blank_tab()
  tab.add_touch_screen()
  tab.resize(390, 800)
  tab.set_frame_rate(4)
  tab.visit("/?rally=1")
  tab.tap("Start the rally")
  tab
}

fn press_go(tab: BrowserTab) { tab.finger_down(css("#pedals"), 130.0, 40.0) }

fn tap(tab: BrowserTab, button: Str) {
  tab.finger_down(button, 20.0, 20.0, finger: 3)
  tab.finger_up(finger: 3)
}

fn is_sound_on(tab: BrowserTab) -> Bool { tab.attribute("Sound", "aria-pressed") == "true" }

test "with a thumb on Go, the other works Sound and Pause" {
  set_time_limit(120s)
  tab = start_on_phone()
  press_go(tab)
  wait(4s)
  speed = speed_of(tab)
  tap(tab, "Sound")
  wait(1s)
  expect not is_sound_on(tab) and speed_of(tab) > speed > 0
  tap(tab, "Sound")
  expect is_sound_on(tab)
  tap(tab, "Pause")
  wait(1s)
  expect tab.is_visible("A pause for tea")
  tab.finger_up()
  wait(1s)
  expect tab.is_visible("A pause for tea")
}
