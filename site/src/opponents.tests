import json
import test_tabs { BrowserTab, css, open_blank_tab, role }
import ./helpers {
  finish_rally, finish_stage, offer, open_title, rally_after, start_rally, store_bests, store_rally,
  text_of,
}
import ./rules/class { club }
import ./rules/save { Save }
import ./rules/trail { Trail }

with test_tabs

// The title in a browser that has only what a kill can't take, which is the area `:unsent`.
fn title_after_kill(tab: BrowserTab, browser: Str) -> BrowserTab {
  title = open_blank_tab(browser: browser)
  title.resize(640, 400)
  title.set_frame_rate(4)
  title.visit("/?rally=1")
  for key in tab.stored_keys(:unsent) { title.store(:unsent, key, tab.stored(:unsent, key)) }
  title
}

test "from the last stop on, a kill at any step leaves the best, or the rally to carry on with" {
  set_time_limit(4m)
  trouble = each("none", "full storage", "another tab's save")
  tab = open_title("/")
  store_rally(tab, rally_after(club(1), 2))
  tab.click("Carry on with rally 1")
  tab.click("On to stage 3")
  if trouble == "another tab's save" { store_rally(tab, rally_after(club(4321), 1)) }
  tab.set_storage_full(trouble == "full storage")
  finish_stage(tab)

  for i, button in ["", "Open the phrase book", "A new rally"] {
    if not button.is_empty() { tab.click(button) }
    title = title_after_kill(tab, "{trouble} {i}")
    expect title.is_visible("8:14.63") or title.is_visible("Carry on with rally 1")
    title.close()
  }
}

test "a rally whose record couldn't be stored stays saved, and driving it again asks first" {
  set_time_limit(120s)
  tab = open_title("/")
  store_rally(tab, rally_after(club(1), 3))
  tab.set_storage_full(true)
  for button in [
    "Carry on with rally 1",
    "Open the phrase book",
    "Drive it again",
    "Keep rally 1",
  ] {
    tab.click(button)
  }

  tab.set_storage_full(false)
  tab.reload()
  for button in ["Carry on with rally 1", "Open the phrase book", "A new rally"] {
    tab.click(button)
  }

  tab.type("Rally number", "1")
  expect tab.is_visible("8:14.63") and tab.count(css(".carry-on")) == 0
}

test "the gap to your best stays, though the last stage has just replaced that best" {
  set_time_limit(3m)
  tab = open_title("/")
  trails = rally_after(club(1), 3).runs.map(run => Trail { ..run.trail(), ticks: 20_000 })
  store_bests(tab, [Drive { number: 1, trails }])
  save = Save.of(rally_after(club(1), 2), :own_best, Ghost { name: "Your best", trails })
  tab.store(:unsent, "rally", json.encode(save))
  tab.click("Carry on with rally 1")
  tab.click("On to stage 3")
  finish_stage(tab)
  tab.reload()
  expect tab.is_visible("8:14.63")
  tab.click("Carry on with rally 1")
  expect text_of(tab, ".figures dd").contains("2:59.51|−20.49")
  tab.click("Open the phrase book")
  expect text_of(tab, "h1") == "Ahead of your best" and not tab.is_visible("Race your best")
  expect tab.texts(css(".times .total")) == ["In all", "8:14.63", "10:00.00", "−105.37"]
}

test "records that can't be read don't stop a rally" {
  tab = open_title("/?rally=1")
  tab.store(:unsent, "records", `{"drives": [{"number": 1, "trails": []}]}`)
  tab.reload()
  expect not tab.is_visible("Your best")
  tab.click("Start the rally")
  expect text_of(tab, ".notice") == "3"
}

test "racing a best that has just been set asks nothing, and the same drive is level with it" {
  set_time_limit(5m)
  tab = start_rally()
  finish_rally(tab)
  tab.click("Race your best")
  expect tab.count(role(:dialog)) == 0
  finish_stage(tab)
  expect text_of(tab, ".figures dd") == "2:47.64|+0.00|12"
    and tab.is_visible("Level with your best")
}

test "a new best takes the place of records that can't be read" {
  set_time_limit(5m)
  tab = open_title("/")
  tab.store(:unsent, "records", "tea")
  tab.visit("/?rally=1")
  expect not tab.is_visible("Your best")
  tab.click("Start the rally")
  finish_rally(tab)
  tab.reload()
  expect tab.is_visible("Your best") and tab.is_visible("8:14.63") and offer(tab) == ""
}
