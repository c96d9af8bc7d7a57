import test_tabs { BrowserTab, open_blank_tab }
import ./helpers { finish_stage, open_title, rally_after, store_rally }
import ./rules/class { club }

with test_tabs

// The title in a browser that has only what a kill can't take, which is the area `:unsent`.
fn title_after_kill(tab: BrowserTab, browser: Str) -> BrowserTab {
  title = open_blank_tab(browser: browser)
  title.resize(640, 400)
  title.set_frame_rate(4)
  title.visit("/?rally=1")
  for key in tab.stored_keys(:unsent) { title.store(:unsent, key, tab.stored(:unsent, key)) }
  title
}

test "from the last stop on, a kill at any step leaves the best, or the rally to carry on with" {
  set_time_limit(4m)
  trouble = each("none", "full storage", "another tab's save")
  tab = open_title("/")
  store_rally(tab, rally_after(club(1), 2))
  tab.click("Carry on with rally 1")
  tab.click("On to stage 3")
  if trouble == "another tab's save" { store_rally(tab, rally_after(club(4321), 1)) }
  tab.set_storage_full(trouble == "full storage")
  finish_stage(tab)

  for i, button in ["", "Open the phrase book", "A new rally"] {
    if not button.is_empty() { tab.click(button) }
    title = title_after_kill(tab, "{trouble} {i}")
    expect title.is_visible("8:14.63") or title.is_visible("Carry on with rally 1")
    title.close()
  }
}
