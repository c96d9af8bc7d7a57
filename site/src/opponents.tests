import json
import test_tabs { BrowserTab, css, open_blank_tab }
import ./helpers { finish_stage, open_notebook, open_title, rally_after, store_rally, text_of }
import ./rules/class { RallyNumber, club }
import ./rules/trail { Trail }

with test_tabs

// The title in a browser that has only what a kill can't take, which is the area `:unsent`.
fn title_after_kill(tab: BrowserTab, browser: Str) -> BrowserTab {
  title = open_blank_tab(browser: browser)
  title.resize(640, 400)
  title.set_frame_rate(4)
  title.visit("/?rally=1")
  for key in tab.stored_keys(:unsent) { title.store(:unsent, key, tab.stored(:unsent, key)) }
  title
}

test "from the last stop on, a kill at any step leaves the best, or the rally to carry on with" {
  set_time_limit(4m)
  trouble = each("none", "full storage", "another tab's save")
  tab = open_title("/")
  store_rally(tab, rally_after(club(1), 2))
  tab.click("Carry on with rally 1")
  tab.click("On to stage 3")
  if trouble == "another tab's save" { store_rally(tab, rally_after(club(4321), 1)) }
  tab.set_storage_full(trouble == "full storage")
  finish_stage(tab)

  for i, button in ["", "Open the phrase book", "A new rally"] {
    if not button.is_empty() { tab.click(button) }
    title = title_after_kill(tab, "{trouble} {i}")
    expect title.is_visible("8:14.63") or title.is_visible("Carry on with rally 1")
    title.close()
  }
}

test "a rally whose record couldn't be stored stays saved, and driving it again asks first" {
  set_time_limit(120s)
  tab = open_title("/")
  store_rally(tab, rally_after(club(1), 3))
  tab.set_storage_full(true)
  for button in [
    "Carry on with rally 1",
    "Open the phrase book",
    "Drive it again",
    "Keep rally 1",
  ] {
    tab.click(button)
  }

  tab.set_storage_full(false)
  tab.reload()
  for button in ["Carry on with rally 1", "Open the phrase book", "A new rally"] {
    tab.click(button)
  }

  tab.type("Rally number", "1")
  expect tab.is_visible("8:14.63") and tab.count(css(".carry-on")) == 0
}

test "bests that an earlier version kept are beaten, renewed and pushed out like any others" {
  set_time_limit(3m)

  // Rally 1 is the oldest of eight, or isn't among them. Driving it takes 8:14.63.
  (oldest, ticks, best): (RallyNumber, u32, Text) =
    each((1, 9000, "4:30.00"), (1, 20_000, "8:14.63"), (2, 9000, "8:14.63"))
  trails = List.filled(3, Trail { poses: Rally(club(1)).run().trail().poses, ticks })
  drives = List.filled_by(8, i => Drive { number: oldest + 7 - i, trails })
  tab = open_title("/")
  tab.store(:local, "records", json.encode(Records { drives }))
  for number in [1, 4321] {
    store_rally(tab, rally_after(club(number), 3))
    for button in ["Carry on with rally {number}", "Open the phrase book", "A new rally"] {
      tab.click(button)
    }
  }

  tab.visit("/?rally=1")
  expect tab.is_visible(best)
  with_a_best = [1, 2, 3, 4, 8, 9, 4321].filter(number => {
    tab.type("Rally number", "{number}")
    tab.is_visible("Your best")
  })

  expect with_a_best == if oldest == 1 { [1, 3, 4, 8, 4321] } else { [1, 4, 8, 9, 4321] }
}
