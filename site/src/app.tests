import test_tabs { becomes_true, css, wait }
import ./helpers {
  arrow_bearings, color_class, finish_stage, flat_out, harmless, meaning, open_title, parts_lit_by,
  rows, speed_of, start_rally, swans, text_of, wait_for_stop, wait_until,
}
import ./rules/feature { Severity }
import ./rules/stage { Leg }

with test_tabs

test "the first stage goes as README.md says" {
  set_time_limit(120s)
  tab = open_title("/?rally=1")
  tab.click("Start the rally")
  tab.key_down("up")
  expect becomes_true(6s, () => text_of(tab, ".praise") == "{harmless} 80 m")
  wait_for_stop(tab)
  expect text_of(tab, ".figures dd") == "2:47.64|+60.42|12" and tab.is_visible("Behind the Vicar")
  expect tab.is_visible("Stage 1 of 3 complete") and parts_lit_by(tab, harmless) == 2
}

test "a red car is on the road, with the moor beside it and fog beyond" {
  tab = start_rally()
  tab.resize(1000, 600)
  wait(300ms)
  car = tab.color_at(css("canvas"), 475.0, 494.0)
  road = tab.color_at(css("canvas"), 500.0, 570.0)
  moor = tab.color_at(css("canvas"), 170.0, 560.0)
  fog = tab.color_at(css("canvas"), 500.0, 236.0)
  expect car.r > car.g + 60 and car.r > car.b + 60
  expect road.r > road.g > road.b
  expect moor.g > moor.r
  expect fog.r > 200 and fog.g > 200 and fog.b > 200
}

// Rally 1 begins with an easy right, 102 meters after the start.
test "a compliment comes before the first bend, stays through it, and then goes" {
  tab = start_rally()
  tab.key_down("up")
  wait(2500ms)
  expect text_of(tab, ".notice") == "1"
    and text_of(tab, "#speed") == "0"
    and tab.count(css(".praise")) == 0
  expect becomes_true(5s, () => text_of(tab, ".praise .words") == harmless)
  expect text_of(tab, ".praise small") == "80 m" and text_of(tab, ".praise b") == "dancing"
  expect becomes_true(5s, () => text_of(tab, ".praise small") == "now")
  expect becomes_true(20s, () => tab.count(css(".praise")) == 0)
}

test "a car that stays on the line falls behind by the whole of its time" {
  tab = start_rally()
  expect becomes_true(10s, () => text_of(tab, "#time").starts_with("0:02."))
  expect text_of(tab, "#gap") == text_of(tab, "#time").replace("0:0", "+")
}

test "the title shows a car driving itself to a compliment about hair" {
  tab = open_title("/")
  expect text_of(tab, ".praise .words") == "Your hair looks tidy."
  expect becomes_true(
    15s,
    () => text_of(tab, ".praise .words").contains("I would go to war for your hair!"),
  )
}

test "with motion reduced, the title stands still, and a stage doesn't" {
  set_time_limit(120s)
  tab = open_title("/?rally=1")
  tab.set_reduced_motion(true)
  tab.reload()
  wait(15s)
  expect text_of(tab, ".praise") == "Your hair looks tidy. 70 m"
  tab.click("Start the rally")
  tab.key_down("up")
  wait_until(tab, "0:03.00")
  expect speed_of(tab) == 92
}

test "a stage can be restarted, and a rally given up" {
  tab = start_rally()
  tab.key_down("up")
  wait(6s)
  tab.click("Pause")
  tab.click("Restart this stage")
  expect text_of(tab, "#time") == "0:00.00"
    and text_of(tab, ".notice") == "3"
    and tab.count(css(".praise")) == 0
  tab.click("Pause")
  tab.click("Give up the rally")
  expect tab.value("Rally number") == "1"
}

test "a stage ends with its time, the gap to the ghost and a map" {
  set_time_limit(120s)
  expect flat_out(:dawn).time() == 16764 and flat_out(:dawn).crashes == 12
  tab = start_rally()
  finish_stage(tab)

  // The Duchess takes 84.12 seconds.
  expect text_of(tab, ".figures dd") == "2:47.64|+83.52|12"
  expect text_of(tab, "h1") == "Fawning Wood" and tab.is_visible("Behind the Duchess")
  tab.press("space")
  tab.click("On to stage 2")
  expect text_of(tab, ".clock small") == "Stage 2 · Blushing Heath"
    and text_of(tab, "#time") == "0:00.00"
}

test "the notebook lists what was heard, and a guess shows on the next stage even if it's wrong" {
  set_time_limit(120s)
  tab = start_rally()
  finish_stage(tab)
  expect rows(tab) == [
    "Your dancing harms nobody.",
    "Your dancing is quite charming.",
    "Swans envy your dancing!",
    "Your dancing has healed my soul!",
    "Your handwriting is legible.",
    "Your handwriting is so pretty.",
    "Your handwriting is high art!",
    "I want your handwriting on my tomb!",
  ]

  for severity in Severity.all {
    slips = rows(tab)
    expect tab.texts(css(".slip.{color_class(severity)}"))
      == [slips[Int(severity)], slips[4 + Int(severity)]]
  }

  // The stage has two easy rights, and one tight one.
  expect tab.count(css(".meant")) == 2
  tab.focus(meaning(swans))
  expect tab.count(css(".meant")) == 1

  // That one takes up meters 487 to 537, and the map begins at meter 20.
  whole_road = (tab.attribute(css(".gravel"), "points") else "").words().list()
  expect tab.attribute(css(".meant polyline"), "points") == whole_road[467..=517].join(" ").utf8()

  tab.type(meaning(swans), "Hairpin left")
  tab.click("On to stage 2")
  tab.key_down("up")
  expect becomes_true(3m, () => tab.count(css(".pencil")) > 0)
  expect text_of(tab, ".praise:has(.pencil) .words") == swans
  expect text_of(tab, ".pencil") == "Hairpin left ?"

  // The sign is the guess's too, though the bend really goes right.
  wait(1s)
  expect arrow_bearings(tab, ".pencil") is [bearing] and bearing < -20.0
}

test "a whole rally ends with its times and a marked phrase book" {
  set_time_limit(5m)
  tab = start_rally()
  finish_stage(tab)
  tab.type(meaning(swans), "Hairpin left")
  tab.type(meaning(harmless), "Easy right")
  tab.type(meaning("Your handwriting is legible."), "Easy left")
  tab.click("On to stage 2")
  finish_stage(tab)
  tab.type(meaning("Your handwriting is legible."), "No idea yet")
  tab.click("On to stage 3")
  finish_stage(tab)
  tab.type(meaning("Your wit is coming along."), "Jump")
  tab.click("Open the phrase book")

  expect Leg.all.map(leg => flat_out(leg).time()) == [16764, 14748, 17951]
  expect tab.texts(css(".times td")).chunks(4).map(row => row.join(" | ")) == [
    "Fawning Wood | 2:47.64 | 1:24.12 | +83.52",
    "Blushing Heath | 2:27.48 | 1:18.00 | +69.48",
    "Swooning Edge | 2:59.51 | 1:37.42 | +82.09",
    "In all | 8:14.63 | 4:19.54 | +235.09",
  ]
  expect tab.texts(css(".book td")).chunks(3).map(row => row.join(" | ")) == [
    "Your handwriting is legible. | Easy left | No guess",
    "Your handwriting is so pretty. | Medium left | No guess",
    "Your handwriting is high art! | Tight left | No guess",
    "I want your handwriting on my tomb! | Hairpin left | No guess",
    "Your dancing harms nobody. | Easy right | Quite so",
    "Your dancing is quite charming. | Medium right | No guess",
    "Swans envy your dancing! | Tight right | Hairpin left",
    "Your dancing has healed my soul! | Hairpin right | No guess",
    "Your wit is coming along. | Jump | Quite so",
    "Your voice carries well. | Water splash | No guess",
    "That cardigan really suits you. | Road narrows | No guess",
  ]
  expect text_of(tab, ".score strong") == "2 of 11" and text_of(tab, "h1") == "Behind the Duchess"

  // The four lefts point left and the four rights point right, each further round than the last.
  arrows = arrow_bearings(tab, ".book")
  expect 0.0 > arrows[0] > arrows[1] > arrows[2] > arrows[3]
  expect 0.0 < arrows[4] < arrows[5] < arrows[6] < arrows[7] and arrows.size == 8

  tab.resize(390, 800)
  expect not tab.overflows_horizontally(css(".book"))
    and not tab.overflows_horizontally(css(".times"))

  expect tab.is_visible("Race your best")
  tab.click("A new rally")
  expect tab.value("Rally number") != "1"

  // The drive is saved, and the same driving keeps level with it.
  tab.visit("/?rally=1")
  expect tab.is_visible("8:14.63")
  tab.click("Your best")
  tab.click("Start the rally")
  tab.key_down("up")
  wait(7s)
  expect text_of(tab, ".gap small").ends_with("your best") and text_of(tab, "#gap").contains("0.0")
  expect text_of(tab, ".clock small") == "Stage 1 · Fawning Wood" and tab.count(css(".pencil")) == 0

  // There's no best for another rally, so the choice goes back to the Vicar.
  tab.click("Pause")
  tab.click("Give up the rally")
  expect tab.is_checked("Your best")
  tab.type("Rally number", "2")
  expect tab.is_checked("The Vicar") and not tab.is_visible("Your best")
}

test "no run of clicks and keys breaks the page" {
  set_time_limit(120s)
  open_title("/").run_random_steps(60)
}

test "the speedometer is in kilometers an hour, and the bar shows who's ahead" {
  tab = start_rally()
  wait(5s)
  tab.key_down("up")
  wait(3s)

  // Three seconds of full throttle reach 40 * tanh(0.75), or 25.4 meters a second.
  expect 89 <= speed_of(tab) <= 93
  expect tab.bounding_box(css(".progress .rival")).x > tab.bounding_box(css(".progress .player")).x
}

test "the ghost is painted ahead of a car that's slow off the line" {
  tab = start_rally()
  wait(2s)
  gravel = tab.color_at(css("canvas"), 320.0, 222.0)
  wait(2500ms)
  ghost = tab.color_at(css("canvas"), 320.0, 222.0)
  expect gravel.r > gravel.b and ghost.b > ghost.r
}
