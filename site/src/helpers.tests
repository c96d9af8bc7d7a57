// Helpers for the page's tests.
import json
import test_tabs { BrowserTab, becomes_true, css, open_blank_tab, wait }
import ./rules/car { Controls }
import ./rules/class { RallyId, club }
import ./rules/feature { Severity }
import ./rules/ghost { Ghost }
import ./rules/rally { Rally }
import ./rules/records { Drive, Records }
import ./rules/run { Run }
import ./rules/save { Save }
import ./rules/stage { Leg, Stage }
import ./sound/voice { Voice }
import ./views/times

// The first three rows of the notebook, in rally 1 of either class.
pub const harmless = "Your dancing harms nobody."
pub const charming = "Your dancing is quite charming."
pub const swans = "Swans envy your dancing!"

pub data QuietVoice {}

pub QuietVoice is Voice {
  fn say(self, _words: Str, _pitch: F64) {}
  fn hush(self) {}
}

// Every frame is really painted, so a small window and few frames keep the tests quick.
pub fn open_title(address: Str) -> BrowserTab {
  tab = open_blank_tab()
  tab.resize(640, 400)
  tab.set_frame_rate(10)
  tab.visit(address)
  tab
}

pub fn open_title_on_phone(
  width: Int = 390,
  height: Int = 800,
  frame_rate: Int = 10,
) -> BrowserTab {
  tab = open_blank_tab()
  tab.add_touch_screen()
  tab.resize(width, height)
  tab.set_frame_rate(frame_rate)
  tab.visit("/?rally=1")
  tab
}

pub fn start_rally() -> BrowserTab {
  tab = open_title("/?rally=1")
  tab.click("The Duchess")
  tab.click("Start the rally")
  tab
}

pub fn text_of(tab: BrowserTab, selector: Str) -> Text { tab.texts(css(selector)).join("|") }

pub fn speed_of(tab: BrowserTab) -> Int { text_of(tab, "#speed").to_int() else panic("no speed") }

// This goes by the cockpit's button.
pub fn is_sound_on(tab: BrowserTab) -> Bool {
  match tab.attribute("Sound", "aria-pressed") else "" {
    "true" => true
    "false" => false
    else => panic("the button doesn't say")
  }
}

// Lets the car drive until the stopwatch shows `time`, such as "0:03.00".
pub fn wait_until(tab: BrowserTab, time: Str) {
  while text_of(tab, "#time") < time { wait(100ms) }
}

// The labels of a row's guess, and of its question.
pub fn meaning(words: Str) -> Text { "Meaning of “{words}”" }
pub fn ask_about(words: Str) -> Text { "Ask about “{words}”" }

// The compliments in the notebook that's open.
pub fn rows(tab: BrowserTab) -> List<Text> { tab.texts(css(".slip")) }

// Points at a row, and counts the parts of the map that light up.
pub fn parts_lit_by(tab: BrowserTab, words: Str) -> Int {
  tab.hover(meaning(words))
  tab.count(css(".meant"))
}

pub fn rows_that_light(tab: BrowserTab) -> List<Text> {
  rows(tab).filter(words => parts_lit_by(tab, words) > 0)
}

// The class in style.css that colors the praise for such a bend.
pub table color_class(severity: Severity) -> Str {
  :easy    => "praise-civil"
  :medium  => "praise-fond"
  :tight   => "praise-glowing"
  :hairpin => "praise-rapturous"
}

// For each bend's sign inside `selector`, how many degrees to the right its arrow has got, as seen
// from the middle of the sign's foot. It's measured on the screen, so any mirroring counts.
pub fn arrow_bearings(tab: BrowserTab, selector: Str) -> List<F64> {
  heads = tab.bounding_boxes(css("{selector} .arrowhead"))
  signs = tab.bounding_boxes(css("{selector} svg:has(.arrowhead)"))
  List.filled_by(signs.size, i => {
    (head, sign) = (heads[i], signs[i])
    across = head.x + head.width / 2.0 - (sign.x + sign.width / 2.0)
    up = sign.y + sign.height - (head.y + head.height / 2.0)
    across.atan2(up).to_degrees()
  })
}

// The car goes on with whatever keys are down.
pub fn wait_for_stop(tab: BrowserTab) {
  tab.set_frame_rate(4)
  expect becomes_true(5m, () => tab.count(css(".spread")) == 1)
}

// The walls do the steering.
pub fn finish_stage(tab: BrowserTab) {
  tab.key_down("up")
  wait_for_stop(tab)
  tab.key_up("up")
}

// Drives all three stages, from the first one's countdown, and opens the phrase book.
pub fn finish_rally(tab: BrowserTab) {
  for button in ["On to stage 2", "On to stage 3", "Open the phrase book"] {
    finish_stage(tab)
    tab.click(button)
  }
}

// What `finish_stage` should come to, if the throttle is down before the countdown ends.
pub fn flat_out(leg: Leg) -> Run {
  var run = Run(Stage(club(1), leg), stage.code_of(club(1)))
  while not run.is_over() { run.tick(Controls { throttle: true }) }
  run
}

// Drives a stage as `finish_stage` does. Every second, it calls `look` with the run that
// the page should be showing, which is driven here until its stopwatch agrees with the page's.
pub fn drive_flat_out(tab: BrowserTab, id: RallyId, leg: Leg, look: fn(Run)) {
  var run = Run(Stage(id, leg), stage.code_of(id))
  tab.set_frame_rate(4)
  tab.key_down("up")
  while run.car.meter < run.stage.road.finish_line() - 40 {
    wait(1s)
    shown = text_of(tab, "#time")
    while times.stopwatch(run.time()) != shown {
      expect not run.is_over()
      run.tick(Controls { throttle: true })
    }

    look(run)
  }

  tab.key_up("up")
}

// Does to a rally what `finish_stage` does to a page.
pub fn finish_flat_out(edit rally: Rally) {
  while not rally.run().is_over() { rally.tick(Controls { throttle: true }) }
}

// A rally after this many stages that were driven flat out.
pub fn rally_after(id: RallyId, stages: Int) -> Rally {
  var rally = Rally(id)
  for _ in 0..stages {
    rally.start_next_stage()
    finish_flat_out(edit rally)
  }

  rally
}

// Saves a rally against the Duchess, as another tab would. It's far quicker than driving the page.
pub fn store_rally(tab: BrowserTab, rally: Rally) {
  save = Save.of(rally, :rival(:duchess), Ghost.of(:duchess, rally.id))
  tab.store(:unsent, "rally", json.encode(save))
}

// Stores these bests where the page does. earlier_versions.tests has those that it once kept
// elsewhere.
pub fn store_bests(tab: BrowserTab, take drives: List<Drive>) {
  tab.store(:unsent, "records", json.encode(Records { drives }))
}

// What the title offers to carry on with.
pub fn offer(tab: BrowserTab) -> Text {
  expect tab.is_visible("Start the rally")
  text_of(tab, ".carry-on")
}

// Opens the notebook screen after a rally's latest stage.
pub fn open_notebook(rally: Rally) -> BrowserTab {
  tab = open_title("/")
  store_rally(tab, rally)
  tab.click("Carry on with {rally.id.name()}")
  tab
}

pub fn pause_and_open(tab: BrowserTab) {
  tab.press("p")
  tab.click("Notebook")
}

// Holds the throttle down from the countdown until the stopwatch says three seconds.
pub fn open_after_three_seconds(tab: BrowserTab) {
  tab.key_down("up")
  wait_until(tab, "0:03.00")
  tab.key_up("up")
  pause_and_open(tab)
}

// Goes through an open notebook's guesses, on phones that are upright and sideways, and a laptop.
pub fn expect_map_to_stay_in_view(tab: BrowserTab) {
  sizes = [
    (390, 800, 200.0), (800, 390, 200.0), (844, 390, 200.0), (667, 375, 190.0), (1280, 720, 200.0),
  ]
  for (width, height, least_map_height) in sizes {
    tab.resize(width, height)
    for words in rows(tab).reversed() {
      guess = meaning(words)
      tab.focus(guess)
      (map, row) = (tab.bounding_box(css(".chart svg")), tab.bounding_box(guess))
      expect map.y >= 0.0 and map.height > least_map_height and map.y + map.height <= F64(height)
      expect row.y >= 0.0 and row.y + row.height <= F64(height)
      if width > height {
        expect map.x + map.width <= tab.bounding_box(css("table")).x
      } else {
        expect map.y + map.height <= row.y
      }
    }

    expect not tab.overflows_horizontally(css(".veil"))
      and not tab.overflows_horizontally(css("table"))
  }
}
