import test_tabs { becomes_true, css, open_tab, wait }
import ./helpers { text_of }

test "a red car is on the road, with the moor beside it and fog beyond" with test_tabs {
  tab = open_tab("/")
  tab.resize(1000, 600)
  wait(100ms)
  car = tab.color_at(css("canvas"), 475.0, 494.0)
  road = tab.color_at(css("canvas"), 500.0, 570.0)
  moor = tab.color_at(css("canvas"), 170.0, 560.0)
  fog = tab.color_at(css("canvas"), 500.0, 236.0)
  expect car.r > car.g + 60 and car.r > car.b + 60
  expect road.r > road.g > road.b
  expect moor.g > moor.r
  expect fog.r > 200 and fog.g > 200 and fog.b > 200
}

// Rally 1 begins with an easy right, 102 meters after the start.
test "a compliment comes before the first bend, stays through it, and then goes" with test_tabs {
  tab = open_tab("/")
  tab.set_frame_rate(10)
  tab.key_down("up")
  wait(2500ms)
  expect text_of(tab, ".notice") == "1"
    and text_of(tab, "#speed") == "0"
    and tab.count(css(".praise")) == 0
  expect becomes_true(5s, () => text_of(tab, ".praise .words") == "Your dancing harms nobody.")
  expect text_of(tab, ".praise small") == "80 m" and text_of(tab, ".praise b") == "dancing"
  expect becomes_true(5s, () => text_of(tab, ".praise small") == "now")
  expect becomes_true(20s, () => tab.count(css(".praise")) == 0)
}

test "a car that stays on the line falls behind by the whole of its time" with test_tabs {
  tab = open_tab("/")
  tab.set_frame_rate(10)
  expect becomes_true(10s, () => text_of(tab, "#time").starts_with("0:02."))
  expect text_of(tab, "#gap") == text_of(tab, "#time").replace("0:0", "+")
}
