import test_tabs { css, open_tab, wait }

test "a red car is on the road, with the moor beside it and fog beyond" with test_tabs {
  tab = open_tab("/")
  tab.resize(1000, 600)
  wait(100ms)
  car = tab.color_at(css("canvas"), 475.0, 494.0)
  road = tab.color_at(css("canvas"), 500.0, 570.0)
  moor = tab.color_at(css("canvas"), 170.0, 560.0)
  fog = tab.color_at(css("canvas"), 500.0, 236.0)
  expect car.r > car.g + 60 and car.r > car.b + 60
  expect road.r > road.g > road.b
  expect moor.g > moor.r
  expect fog.r > 200 and fog.g > 200 and fog.b > 200
}
