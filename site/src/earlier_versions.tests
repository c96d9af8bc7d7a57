// What earlier versions of the page left in a browser still opens.
import json
import test_tabs { BrowserTab, wait }
import ./helpers { meaning, offer, open_title, rally_after, store_rally, text_of }
import ./rules/class { RallyNumber, club, masters }
import ./rules/rally { Rally }
import ./rules/records { Drive, Records }
import ./rules/trail { Trail }
import ./views/times

with test_tabs

// Earlier versions kept the records in `:local`, where the page no longer adds any.
fn store_older_records(tab: BrowserTab, text: Str) { tab.store(:local, "records", text) }

// This is how the page wrote a trail, a best for rally 1 and a saved rally 2, before it had
// classes.
const old_trail =
  `{"poses":[{"place":{"x":20,"y":0},"heading":0,"height":0,"meter":20}],"ticks":9000}`

const old_trails = "[{old_trail},{old_trail},{old_trail}]"
const old_records = `{"drives":[{"number":1,"trails":` + old_trails + "}]}"

const old_save = `{"number":2,"opponent":{"rival":"duchess"},"ghost_trails":`
  + old_trails
  + `,"stages":[{"trail":`
  + old_trail
  + `,"crashes":2}],`
  + `"guesses":[[{"topic":"eyes","warmth":"fond"},{"bend":["left","tight"]}]]}`

fn open_with_old_data(address: Str) -> BrowserTab {
  tab = open_title(address)
  store_older_records(tab, old_records)
  tab.store(:unsent, "rally", old_save)
  tab.reload()
  tab
}

test "a best and a rally from before there were classes are Club's" {
  set_time_limit(120s)
  tab = open_with_old_data("/?rally=1")
  expect tab.is_visible("Your best") and tab.is_visible("4:30.00")
  tab.click("Masters")
  expect not tab.is_visible("Your best")
  tab.click("Carry on with rally 2")
  expect tab.address() == "/?rally=2" and text_of(tab, ".figures dd") == "1:30.00|+0.00|2"
  expect tab.value(meaning("You have such kind eyes.")) == "Tight left"

  tab.visit("/?rally=2&class=masters")
  tab.click("Start the rally")
  expect tab.is_visible("Start afresh, and lose rally 2?") and tab.is_focused("Keep rally 2")
}

test "each class shows its own best for a number, and races that ghost" {
  set_time_limit(3m)
  tab = open_with_old_data("/")
  finished = rally_after(masters(1), 3)
  store_rally(tab, finished)
  tab.click("Carry on with Masters rally 1")
  expect tab.address() == "/?rally=1&class=masters"
  tab.click("Open the phrase book")
  expect tab.is_visible("Masters rally 1 complete")
  tab.click("A new rally")
  expect tab.is_checked("Masters") and tab.value("Rally number") != "1"

  tab.type("Rally number", "1")
  (class, best, other): (Text, Text, Text) = each(
    ("Club", "4:30.00", times.stopwatch(finished.time())),
    ("Masters", times.stopwatch(finished.time()), "4:30.00"),
  )
  tab.click(class)
  expect tab.is_visible(best) and not tab.is_visible(other)
  tab.click("Your best")
  tab.click("Start the rally")
  tab.key_down("up")
  wait(7s)

  // The old ghost is counted as taking 90 seconds to get anywhere, and the new one drove like this.
  expect text_of(tab, ".gap small").ends_with("your best")
  expect text_of(tab, "#gap").contains(if class == "Club" { "−8" } else { "0.0" })
}

test "bests that an earlier version kept are beaten, renewed and pushed out like any others" {
  set_time_limit(3m)

  // Rally 1 is the oldest of eight, or isn't among them. Driving it takes 8:14.63.
  (oldest, ticks, best): (RallyNumber, u32, Text) =
    each((1, 9000, "4:30.00"), (1, 20_000, "8:14.63"), (2, 9000, "8:14.63"))
  trails = List.filled(3, Trail { poses: Rally(club(1)).run().trail().poses, ticks })
  drives = List.filled_by(8, i => Drive { number: oldest + 7 - i, trails })
  tab = open_title("/")
  store_older_records(tab, json.encode(Records { drives }))
  for number in [1, 4321] {
    store_rally(tab, rally_after(club(number), 3))
    for button in ["Carry on with rally {number}", "Open the phrase book", "A new rally"] {
      tab.click(button)
    }
  }

  tab.visit("/?rally=1")
  expect tab.is_visible(best)
  with_a_best = [1, 2, 3, 4, 8, 9, 4321].filter(number => {
    tab.type("Rally number", "{number}")
    tab.is_visible("Your best")
  })

  expect with_a_best == if oldest == 1 { [1, 3, 4, 8, 4321] } else { [1, 4, 8, 9, 4321] }
}

test "older records that can't be read don't stop a rally" {
  tab = open_title("/?rally=1")
  store_older_records(tab, `{"drives": [{"number": 1, "trails": []}]}`)
  tab.reload()
  expect not tab.is_visible("Your best")
  tab.click("Start the rally")
  expect text_of(tab, ".notice") == "3"
}

test "a save that can't be read costs no older record" {
  tab = open_with_old_data("/?rally=1")
  tab.store(:unsent, "rally", "tea")
  tab.reload()
  expect offer(tab) == "" and tab.is_visible("4:30.00")
  tab.click("Start the rally")
  expect tab.stored(:local, "records") == old_records
}
