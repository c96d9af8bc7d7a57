import test_tabs { becomes_true, wait }
import ./helpers {
  meaning, offer, open_notebook, open_title, rally_after, start_rally, store_rally, swans, text_of,
}
import ./rules/class { club, masters }

with test_tabs

test "the browser asks before the page is left during a stage, and not on the title" {
  set_time_limit(120s)
  (clicks, is_under_way): (List<Text>, Bool) = each(
    ([], false),
    (["Start the rally"], true),
    (["Start the rally", "Pause"], true),
    (["Start the rally", "Pause", "Restart this stage"], true),
    (["Start the rally", "Pause", "Give up the rally"], false),
  )
  tab = open_title("/?rally=1")
  for button in clicks { tab.click(button) }
  tab.visit("/?rally=2")
  expect tab.browser_messages() == if is_under_way { ["Leave site?"] } else { [] }
}

test "giving up in stage 1 doesn't ask, and leaves another tab's save alone" {
  tab = start_rally()
  store_rally(tab, rally_after(club(1), 1))
  tab.click("Pause")
  tab.click("Give up the rally")
  expect offer(tab) == "Carry on with rally 1"
}

test "giving up asks as soon as the car has crossed the first finish line" {
  set_time_limit(3m)
  tab = start_rally()
  tab.set_frame_rate(4)
  tab.key_down("up")
  expect becomes_true(5m, () => text_of(tab, ".notice") == "Finish")
  tab.click("Pause")
  tab.click("Give up the rally")
  tab.click("Keep rally 1")
  tab.click("Carry on")
  expect becomes_true(5s, () => tab.is_visible("On to stage 2"))

  // It's saved before any guess is made.
  tab.reload()
  expect offer(tab) == "Carry on with rally 1"
}

test "giving up a later stage asks, and only agreeing loses the rally" {
  set_time_limit(120s)
  tab = open_notebook(rally_after(club(1), 1))
  tab.click("On to stage 2")
  tab.click("Pause")
  (paused, save) = (tab.screen(), tab.stored(:unsent, "rally"))
  for key in ["enter", "space", "escape"] {
    // The key that opened the question is still down, and doesn't answer it.
    tab.focus("Give up the rally")
    tab.key_down("enter")
    tab.key_repeat("enter")
    tab.key_up("enter")
    tab.press("p")
    expect tab.is_visible("Give up rally 1?") and tab.is_focused("Keep rally 1")
    tab.key_down(key)
    tab.key_repeat(key)
    tab.key_up(key)
    wait(1s)
    expect tab.screen() == paused and tab.stored(:unsent, "rally") == save
  }

  tab.set_storage_full(each(false, true))
  asker = tab.bounding_box("Give up the rally")
  tab.click("Give up the rally")
  expect not tab.bounding_box("Give it up").overlaps(asker)
  tab.click("Give it up")
  expect offer(tab) == ""
  tab.reload()
  expect offer(tab) == "" and tab.browser_messages() == []
}

test "giving up a Masters rally names it, and leaves the Club rally of its number alone" {
  set_time_limit(120s)
  tab = open_notebook(rally_after(masters(1), 1))
  tab.click("On to stage 2")
  store_rally(tab, rally_after(club(1), 1))
  tab.click("Pause")
  tab.click("Give up the rally")
  expect tab.is_visible("Give up Masters rally 1?") and tab.is_focused("Keep Masters rally 1")
  tab.click("Give it up")
  expect offer(tab) == "Carry on with rally 1"
}

test "a rally that was never saved can be given up all the same" {
  set_time_limit(120s)
  tab = open_notebook(rally_after(club(1), 1))
  tab.store(:unsent, "rally", none)
  tab.set_storage_full(true)
  tab.type(meaning(swans), "Jump")
  tab.click("On to stage 2")
  tab.click("Pause")
  tab.click("Give up the rally")
  tab.click("Give it up")
  expect offer(tab) == ""
}

test "starting a rally asks about the one that's saved, even if it's the same" {
  set_time_limit(120s)
  number = each("2", "1")
  tab = open_title("/?rally={number}")
  store_rally(tab, rally_after(club(1), 1))
  tab.click("The Baron")
  tab.press_in("Rally number", "enter")
  expect tab.is_visible("Start afresh, and lose rally 1?") and tab.is_focused("Keep rally 1")
  tab.press("enter")
  expect tab.address() == "/?rally={number}" and tab.is_checked("The Baron")
  tab.click("Carry on with rally 1")
  expect text_of(tab, ".figures dd") == "2:47.64|+83.52|12"

  tab.visit("/?rally={number}")
  tab.click("The Baron")
  tab.click("Start the rally")
  tab.click("Start afresh")
  expect tab.address() == "/?rally={number}"
    and text_of(tab, ".gap small") == "Level with the Baron"
    and text_of(tab, ".clock small").starts_with("Stage 1")
  tab.reload()
  expect offer(tab) == ""
}

test "agreeing drops only the rally that the question named" {
  set_time_limit(120s)
  tab = open_title("/?rally=2")
  store_rally(tab, rally_after(club(1), 1))
  tab.click("Start the rally")
  store_rally(tab, rally_after(club(4321), 1))
  tab.click("Start afresh")
  tab.reload()
  expect offer(tab) == "Carry on with rally 4321"
}
