import json
import test_tabs { BrowserTab, becomes_true, css, role, wait }
import ./helpers {
  finish_stage, meaning, open_notebook, open_title, rally_after, store_rally, swans, text_of,
}
import ./rules/class { club, masters }
import ./rules/ghost { Ghost }
import ./rules/records { Drive, Records }
import ./rules/trail { Trail }
import ./views/times

with test_tabs

// What the title offers to carry on with.
fn offer(tab: BrowserTab) -> Text {
  expect tab.is_visible("Start the rally")
  text_of(tab, ".carry-on")
}

// The map's road, and the parts of it that the swans stood for.
fn map_of(tab: BrowserTab) -> List<Text?> {
  tab.focus(meaning(swans))
  [tab.attribute(css(".gravel"), "points"), tab.attribute(css(".meant polyline"), "points")]
}

test "a rally survives a reload at any point, and then counts for your best" {
  set_time_limit(8m)
  tab = helpers.start_rally()
  finish_stage(tab)
  tab.type(meaning(swans), "Tight right")
  (notebook, map) = (tab.screen(), map_of(tab))
  tab.reload()
  expect tab.browser_messages() == [] and offer(tab) == "Carry on with rally 1"
  tab.click("Carry on with rally 1")
  expect tab.screen() == notebook and map_of(tab) == map
  expect text_of(tab, ".figures dd") == "2:47.64|+83.52|12"
    and tab.value(meaning(swans)) == "Tight right"

  // A stage that was under way is driven again.
  tab.click("On to stage 2")
  tab.key_down("up")
  wait(10s)
  tab.key_up("up")
  tab.visit("/?rally=2")
  expect tab.browser_messages() == ["Leave site?"] and tab.value("Rally number") == "2"
  tab.click("Carry on with rally 1")
  expect tab.address() == "/?rally=1" and tab.screen() == notebook
  tab.click("On to stage 2")
  expect text_of(tab, ".notice") == "3" and text_of(tab, "#time") == "0:00.00"
  finish_stage(tab)
  tab.click("On to stage 3")
  finish_stage(tab)

  tab.reload()
  tab.click("Carry on with rally 1")
  tab.click("Open the phrase book")
  expect tab.texts(css(".book td"))[18..21] == [swans, "Tight right", "Quite so"]
  expect tab.texts(css(".times td")).chunks(4).map(row => row[1])
    == ["2:47.64", "2:27.48", "2:59.51", "8:14.63"]

  tab.reload()
  expect offer(tab) == "" and tab.is_visible("8:14.63") and tab.browser_messages().size == 1
  records = json.decode<Records>(tab.stored(:unsent, "records") else panic("no records"))
  expect records.drives[0].trails.map(it => it.poses[..700].list())
    == rally_after(club(1), 3).runs.map(run => run.trail().poses[..700].list())
}

test "the gap to your best stays, though the last stage has just replaced that best" {
  set_time_limit(3m)
  tab = open_title("/")
  trails = rally_after(club(1), 3).runs.map(run => Trail { ..run.trail(), ticks: 20_000 })
  tab.store(:local, "records", json.encode(Records { drives: [Drive { number: 1, trails }] }))
  save = Save.of(rally_after(club(1), 2), :own_best, Ghost { name: "Your best", trails })
  tab.store(:unsent, "rally", json.encode(save))
  tab.click("Carry on with rally 1")
  tab.click("On to stage 3")
  finish_stage(tab)
  tab.reload()
  expect tab.is_visible("8:14.63")
  tab.click("Carry on with rally 1")
  expect text_of(tab, ".figures dd").contains("2:59.51|−20.49")
  tab.click("Open the phrase book")
  expect text_of(tab, "h1") == "Ahead of your best" and not tab.is_visible("Race your best")
  expect tab.texts(css(".times .total")) == ["In all", "8:14.63", "10:00.00", "−105.37"]
}

test "a guess that's changed or rubbed out is saved at once" {
  set_time_limit(120s)
  tab = open_notebook(rally_after(club(1), 1))
  for (choice, kept) in [("Jump", "Jump"), ("Easy left", "Easy left"), ("No idea yet", "")] {
    tab.type(meaning(swans), choice)
    tab.reload()
    tab.click("Carry on with rally 1")
    expect tab.value(meaning(swans)) == kept
  }
}

test "a save that can't be read is ignored, and costs no record" {
  set_time_limit(120s)
  finished = rally_after(club(1), 3)
  trails = finished.runs.map(run => run.trail())
  records = json.encode(Records { drives: [Drive { number: 1, trails }] })
  good = json.encode(Save.of(finished, :own_best, Ghost { name: "Your best", trails }))
  tab = open_title("/?rally=1")
  tab.store(:local, "records", records)
  for nonsense in [
    "tea",
    good[..good.size / 2],
    good.replace(`"number":1`, `"number":0`),
    good.replace(`"stages":[`, `"stages":[],"other":[`),
    good.replace(`"ghost_trails":[`, `"ghost_trails":[],"other":[`),
    good.replace(`"poses":[`, `"poses":[],"other":[`),
  ] {
    tab.store(:unsent, "rally", nonsense)
    tab.reload()
    expect offer(tab) == "" and tab.is_visible("8:14.63")
  }

  tab.click("Start the rally")
  expect text_of(tab, ".notice") == "3" and tab.stored(:local, "records") == records
}

test "if saving fails the game plays on, and the browser asks until it works again" {
  set_time_limit(120s)
  tab = open_notebook(rally_after(club(1), 1))
  tab.set_storage_full(true)
  tab.type(meaning(swans), "Jump")
  expect tab.value(meaning(swans)) == "Jump" and tab.count(role(:alert)) == 1
  (is_mended, leaves_during_stage) = each((false, false), (false, true), (true, false))
  if is_mended {
    tab.set_storage_full(false)
    tab.type(meaning(swans), "Tight right")
    expect tab.count(role(:alert)) == 0
  }

  if leaves_during_stage {
    tab.click("On to stage 2")
    expect text_of(tab, ".notice") == "3" and tab.count(role(:alert)) == 0
  }

  tab.reload()
  expect tab.browser_messages() == if is_mended { [] } else { ["Leave site?"] }
  expect offer(tab) == "Carry on with rally 1"
}

test "with two tabs, the one that's out of date saves nothing, and its phrase book drops nothing" {
  set_time_limit(120s)
  first = open_notebook(rally_after(club(1), 3))
  second = open_title("/")
  store_rally(second, rally_after(club(4321), 1))
  second.click("Carry on with rally 4321")
  watcher = open_title("/")
  guess = meaning(rally_after(club(4321), 1).compliments_heard()[0].words())

  first.type(meaning(swans), "Jump")
  expect offer(watcher) == "Carry on with rally 4321"
  second.type(guess, "Jump")
  expect offer(watcher) == "Carry on with rally 4321"
  first.click("Open the phrase book")
  watcher.click("Carry on with rally 4321")
  expect watcher.value(guess) == "Jump" and first.has_text(css(".book"), "Swans")
}

test "the browser asks before the page is left during a stage, and not on the title" {
  set_time_limit(120s)
  (clicks, is_under_way): (List<Text>, Bool) = each(
    ([], false),
    (["Start the rally"], true),
    (["Start the rally", "Pause"], true),
    (["Start the rally", "Pause", "Restart this stage"], true),
    (["Start the rally", "Pause", "Give up the rally"], false),
  )
  tab = open_title("/?rally=1")
  for button in clicks { tab.click(button) }
  tab.visit("/?rally=2")
  expect tab.browser_messages() == if is_under_way { ["Leave site?"] } else { [] }
}

test "giving up in stage 1 doesn't ask, and leaves another tab's save alone" {
  tab = helpers.start_rally()
  store_rally(tab, rally_after(club(1), 1))
  tab.click("Pause")
  tab.click("Give up the rally")
  expect offer(tab) == "Carry on with rally 1"
}

test "giving up asks as soon as the car has crossed the first finish line" {
  set_time_limit(3m)
  tab = helpers.start_rally()
  tab.set_frame_rate(4)
  tab.key_down("up")
  expect becomes_true(5m, () => text_of(tab, ".notice") == "Finish")
  tab.click("Pause")
  tab.click("Give up the rally")
  tab.click("Keep rally 1")
  tab.click("Carry on")
  expect becomes_true(5s, () => tab.is_visible("On to stage 2"))

  // It's saved before any guess is made.
  tab.reload()
  expect offer(tab) == "Carry on with rally 1"
}

test "giving up a later stage asks, and only agreeing loses the rally" {
  set_time_limit(120s)
  tab = open_notebook(rally_after(club(1), 1))
  tab.click("On to stage 2")
  tab.click("Pause")
  (paused, save) = (tab.screen(), tab.stored(:unsent, "rally"))
  for key in ["enter", "space", "escape"] {
    // The key that opened the question is still down, and doesn't answer it.
    tab.focus("Give up the rally")
    tab.key_down("enter")
    tab.key_repeat("enter")
    tab.key_up("enter")
    tab.press("p")
    expect tab.is_visible("Give up rally 1?") and tab.is_focused("Keep rally 1")
    tab.key_down(key)
    tab.key_repeat(key)
    tab.key_up(key)
    wait(1s)
    expect tab.screen() == paused and tab.stored(:unsent, "rally") == save
  }

  tab.set_storage_full(each(false, true))
  asker = tab.bounding_box("Give up the rally")
  tab.click("Give up the rally")
  expect not tab.bounding_box("Give it up").overlaps(asker)
  tab.click("Give it up")
  expect offer(tab) == ""
  tab.reload()
  expect offer(tab) == "" and tab.browser_messages() == []
}

test "starting a rally asks about the one that's saved, even if it's the same" {
  set_time_limit(120s)
  number = each("2", "1")
  tab = open_title("/?rally={number}")
  store_rally(tab, rally_after(club(1), 1))
  tab.click("The Baron")
  tab.press_in("Rally number", "enter")
  expect tab.is_visible("Start afresh, and lose rally 1?") and tab.is_focused("Keep rally 1")
  tab.press("enter")
  expect tab.address() == "/?rally={number}" and tab.is_checked("The Baron")
  tab.click("Carry on with rally 1")
  expect text_of(tab, ".figures dd") == "2:47.64|+83.52|12"

  tab.visit("/?rally={number}")
  tab.click("The Baron")
  tab.click("Start the rally")
  tab.click("Start afresh")
  expect tab.address() == "/?rally={number}"
    and text_of(tab, ".gap small") == "Level with the Baron"
    and text_of(tab, ".clock small").starts_with("Stage 1")
  tab.reload()
  expect offer(tab) == ""
}

test "agreeing drops only the rally that the question named" {
  set_time_limit(120s)
  tab = open_title("/?rally=2")
  store_rally(tab, rally_after(club(1), 1))
  tab.click("Start the rally")
  store_rally(tab, rally_after(club(4321), 1))
  tab.click("Start afresh")
  tab.reload()
  expect offer(tab) == "Carry on with rally 4321"
}

test "a rally that was never saved can be given up all the same" {
  set_time_limit(120s)
  tab = open_notebook(rally_after(club(1), 1))
  tab.store(:unsent, "rally", none)
  tab.set_storage_full(true)
  tab.type(meaning(swans), "Jump")
  tab.click("On to stage 2")
  tab.click("Pause")
  tab.click("Give up the rally")
  tab.click("Give it up")
  expect offer(tab) == ""
}

// This is how the page wrote a trail, a best for rally 1 and a saved rally 2, before it had
// classes.
const old_trail =
  `{"poses":[{"place":{"x":20,"y":0},"heading":0,"height":0,"meter":20}],"ticks":9000}`

const old_trails = "[{old_trail},{old_trail},{old_trail}]"
const old_records = `{"drives":[{"number":1,"trails":` + old_trails + "}]}"

const old_save = `{"number":2,"opponent":{"rival":"duchess"},"ghost_trails":`
  + old_trails
  + `,"stages":[{"trail":`
  + old_trail
  + `,"crashes":2}],`
  + `"guesses":[[{"topic":"eyes","warmth":"fond"},{"bend":["left","tight"]}]]}`

fn open_with_old_data(address: Str) -> BrowserTab {
  tab = open_title(address)
  tab.store(:local, "records", old_records)
  tab.store(:unsent, "rally", old_save)
  tab.reload()
  tab
}

test "a best and a rally from before there were classes are Club's" {
  set_time_limit(120s)
  tab = open_with_old_data("/?rally=1")
  expect tab.is_visible("Your best") and tab.is_visible("4:30.00")
  tab.click("Masters")
  expect not tab.is_visible("Your best")
  tab.click("Carry on with rally 2")
  expect tab.address() == "/?rally=2" and text_of(tab, ".figures dd") == "1:30.00|+0.00|2"
  expect tab.value(meaning("You have such kind eyes.")) == "Tight left"

  tab.visit("/?rally=2&class=masters")
  tab.click("Start the rally")
  expect tab.is_visible("Start afresh, and lose rally 2?") and tab.is_focused("Keep rally 2")
}

test "each class shows its own best for a number, and races that ghost" {
  set_time_limit(3m)
  tab = open_with_old_data("/")
  finished = rally_after(masters(1), 3)
  store_rally(tab, finished)
  tab.click("Carry on with Masters rally 1")
  expect tab.address() == "/?rally=1&class=masters"
  tab.click("Open the phrase book")
  expect tab.is_visible("Masters rally 1 complete")
  tab.click("A new rally")
  expect tab.is_checked("Masters") and tab.value("Rally number") != "1"

  tab.type("Rally number", "1")
  (class, best, other): (Text, Text, Text) = each(
    ("Club", "4:30.00", times.stopwatch(finished.time())),
    ("Masters", times.stopwatch(finished.time()), "4:30.00"),
  )
  tab.click(class)
  expect tab.is_visible(best) and not tab.is_visible(other)
  tab.click("Your best")
  tab.click("Start the rally")
  tab.key_down("up")
  wait(7s)

  // The old ghost is counted as taking 90 seconds to get anywhere, and the new one drove like this.
  expect text_of(tab, ".gap small").ends_with("your best")
  expect text_of(tab, "#gap").contains(if class == "Club" { "−8" } else { "0.0" })
}

test "giving up a Masters rally names it, and leaves the Club rally of its number alone" {
  set_time_limit(120s)
  tab = open_notebook(rally_after(masters(1), 1))
  tab.click("On to stage 2")
  store_rally(tab, rally_after(club(1), 1))
  tab.click("Pause")
  tab.click("Give up the rally")
  expect tab.is_visible("Give up Masters rally 1?") and tab.is_focused("Keep Masters rally 1")
  tab.click("Give it up")
  expect offer(tab) == "Carry on with rally 1"
}
