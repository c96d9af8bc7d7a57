import json
import random
import test_tabs { BrowserTab, css, role, wait }
import ./helpers {
  ask_about, charming, finish_rally, finish_stage, harmless, meaning, offer,
  open_after_three_seconds, open_notebook, open_title, pause_and_open, rally_after, rows,
  rows_that_light, start_rally, store_bests, store_rally, swans, text_of,
}
import ./rules/class { RallyId, club, masters }
import ./rules/ghost { Ghost }
import ./rules/rally { Rally }
import ./rules/records { Drive, Records }
import ./rules/run { Outcome }
import ./rules/save { Save }
import ./rules/trail { Trail }

with test_tabs

// One copy of the page.

// The map's road, and the parts of it that the swans stood for.
fn map_of(tab: BrowserTab) -> List<Text?> {
  tab.focus(meaning(swans))
  [tab.attribute(css(".gravel"), "points"), tab.attribute(css(".meant polyline"), "points")]
}

test "a rally survives a reload at any point, and then counts for your best" {
  set_time_limit(8m)
  tab = start_rally()
  finish_stage(tab)
  tab.type(meaning(swans), "Tight right")
  (notebook, map) = (tab.screen(), map_of(tab))
  tab.reload()
  expect tab.browser_messages() == [] and offer(tab) == "Carry on with rally 1"
  tab.click("Carry on with rally 1")
  expect tab.screen() == notebook and map_of(tab) == map
  expect text_of(tab, ".figures dd") == "2:47.64|+83.52|12"
    and tab.value(meaning(swans)) == "Tight right"

  // A stage that was under way is driven again.
  tab.click("On to stage 2")
  tab.key_down("up")
  wait(10s)
  tab.key_up("up")
  tab.visit("/?rally=2")
  expect tab.browser_messages() == ["Leave site?"] and tab.value("Rally number") == "2"
  tab.click("Carry on with rally 1")
  expect tab.address() == "/?rally=1" and tab.screen() == notebook
  tab.click("On to stage 2")
  expect text_of(tab, ".notice") == "3" and text_of(tab, "#time") == "0:00.00"
  finish_stage(tab)
  tab.click("On to stage 3")
  finish_stage(tab)

  tab.reload()
  tab.click("Carry on with rally 1")
  tab.click("Open the phrase book")
  expect tab.texts(css(".book td"))[18..21] == [swans, "Tight right", "Quite so"]
  expect tab.texts(css(".times td")).chunks(4).map(row => row[1])
    == ["2:47.64", "2:27.48", "2:59.51", "8:14.63"]

  tab.reload()
  expect offer(tab) == "" and tab.is_visible("8:14.63") and tab.browser_messages().size == 1
  records = json.decode<Records>(tab.stored(:unsent, "records") else panic("no records"))
  expect records.drives[0].trails.map(it => it.poses[..700].list())
    == rally_after(club(1), 3).runs.map(run => run.trail().poses[..700].list())
}

test "a guess that's changed or rubbed out is saved at once" {
  set_time_limit(120s)
  tab = open_notebook(rally_after(club(1), 1))
  for (choice, kept) in [("Jump", "Jump"), ("Easy left", "Easy left"), ("No idea yet", "")] {
    tab.type(meaning(swans), choice)
    tab.reload()
    tab.click("Carry on with rally 1")
    expect tab.value(meaning(swans)) == kept
  }
}

test "a guess outlasts a restart though its row doesn't, and stage 1 saves nothing" {
  set_time_limit(120s)
  tab = start_rally()
  open_after_three_seconds(tab)
  tab.type(meaning(harmless), "Hairpin left")
  tab.click("Back")
  tab.click("Restart this stage")
  pause_and_open(tab)
  expect rows(tab) == []
  tab.press("p")
  open_after_three_seconds(tab)
  expect text_of(tab, ".pencil") == "Hairpin left ?"
    and tab.value(meaning(harmless)) == "Hairpin left"

  tab.reload()
  expect tab.browser_messages() == ["Leave site?"] and tab.is_visible("Start the rally")
  expect tab.count(css(".carry-on")) == 0 and tab.stored(:unsent, "rally") is none
}

test "from stage 2, a guess outlasts a reload, and the stop is otherwise as it was" {
  set_time_limit(120s)
  (cardigan, garden) = ("Empires will fall for that cardigan!", "Your garden is well kept.")
  tab = open_notebook(rally_after(masters(1), 1))
  tab.click(ask_about(harmless))
  (figures, rows_at_stop) = (text_of(tab, ".figures dd"), rows(tab))
  tab.click("On to stage 2")
  open_after_three_seconds(tab)
  expect rows(tab).size == 9 and tab.count(css(".patterns li")) == 3
  tab.type(meaning(cardigan), "Left tightens")
  tab.type(meaning(garden), "Hairpin right")

  tab.reload()
  tab.click("Carry on with Masters rally 1")
  expect tab.is_visible("Stage 1 of 3 complete") and text_of(tab, ".figures dd") == figures
  expect rows(tab) == rows_at_stop and rows_at_stop.size == 8
  expect text_of(tab, ".questions") == "1 question left"
  expect tab.value(meaning(garden)) == "Hairpin right"

  tab.click("On to stage 2")
  open_after_three_seconds(tab)
  expect tab.value(meaning(garden)) == "Hairpin right"
  tab.press("p")
  expect text_of(tab, ".praise .words") == cardigan and text_of(tab, ".pencil") == "Left tightens ?"
}

test "a save that can't be read is ignored, and costs no record" {
  set_time_limit(120s)
  finished = rally_after(club(1), 3)
  trails = finished.runs.map(run => run.trail())
  good = json.encode(Save.of(finished, :own_best, Ghost { name: "Your best", trails }))
  tab = open_title("/?rally=1")
  store_bests(tab, [Drive { number: 1, trails }])
  records = tab.stored(:unsent, "records")
  for nonsense in [
    "tea",
    good[..good.size / 2],
    good.replace(`"number":1`, `"number":0`),
    good.replace(`"stages":[`, `"stages":[],"other":[`),
    good.replace(`"ghost_trails":[`, `"ghost_trails":[],"other":[`),
    good.replace(`"poses":[`, `"poses":[],"other":[`),
  ] {
    tab.store(:unsent, "rally", nonsense)
    tab.reload()
    expect offer(tab) == "" and tab.is_visible("8:14.63")
  }

  tab.click("Start the rally")
  expect text_of(tab, ".notice") == "3" and tab.stored(:unsent, "records") == records
}

// Storage that has no room.

test "if saving fails the game plays on, and the browser asks until it works again" {
  set_time_limit(120s)
  tab = open_notebook(rally_after(club(1), 1))
  tab.set_storage_full(true)
  tab.type(meaning(swans), "Jump")
  expect tab.value(meaning(swans)) == "Jump" and tab.count(role(:alert)) == 1
  (is_mended, leaves_during_stage) = each((false, false), (false, true), (true, false))
  if is_mended {
    tab.set_storage_full(false)
    tab.type(meaning(swans), "Tight right")
    expect tab.count(role(:alert)) == 0
  }

  if leaves_during_stage {
    tab.click("On to stage 2")
    expect text_of(tab, ".notice") == "3" and tab.count(role(:alert)) == 0
  }

  tab.reload()
  expect tab.browser_messages() == if is_mended { [] } else { ["Leave site?"] }
  expect offer(tab) == "Carry on with rally 1"
}

test "a guess in the pause that can't be saved is kept, and the notebook says so" {
  set_time_limit(120s)
  tab = open_notebook(rally_after(club(1), 1))
  tab.click("On to stage 2")
  pause_and_open(tab)
  expect tab.count(role(:alert)) == 0
  tab.set_storage_full(true)
  tab.type(meaning(harmless), "Jump")
  expect tab.value(meaning(harmless)) == "Jump" and tab.count(role(:alert)) == 1
}

test "a question that can't be saved isn't answered, unless there's no older save to reload" {
  set_time_limit(120s)
  tab = open_notebook(rally_after(masters(1), 1))
  tab.set_storage_full(true)
  tab.click(ask_about(harmless))
  expect rows_that_light(tab) == []
  expect text_of(tab, ".questions")
    == "2 questions left That one couldn't be saved, so it wasn't asked."

  if each(true, false) { tab.set_storage_full(false) } else { tab.store(:unsent, "rally", none) }
  tab.click(ask_about(charming))
  expect rows_that_light(tab) == [charming] and text_of(tab, ".questions") == "1 question left"
}

// Several copies of the page, with the one saved rally between them.

fn has_notice(tab: BrowserTab) -> Bool {
  text_of(tab, "[role=alert]").contains("Another copy has saved since")
}

fn guesses(tab: BrowserTab) -> List<Text> {
  rows(tab).map(words => tab.value(meaning(words))).filter(it => not it.is_empty())
}

fn carry_on_in_new_tab(name: Str) -> BrowserTab {
  tab = open_title("/")
  tab.click("Carry on with {name}")
  tab
}

test "a guess in a tab that's behind loses nothing, and it can carry on from the newer save" {
  set_time_limit(4m)
  a = open_notebook(rally_after(club(1), 1))
  a.click("On to stage 2")
  a.click("Pause")
  b = carry_on_in_new_tab("rally 1")
  b.click("On to stage 2")
  finish_stage(b)
  b.type(meaning(swans), "Tight right")

  newer = b.stored(:unsent, "rally")
  a.click("Notebook")
  a.type(meaning(harmless), "Easy right")
  is_kept = a.stored(:unsent, "rally") == newer
  expect is_kept and has_notice(a) and not has_notice(b) and guesses(a) == ["Easy right"]
  a.click("Carry on with rally 1")
  expect a.is_visible("Stage 2 of 3 complete") and text_of(a, ".figures dd").starts_with("2:27.48")
  expect guesses(a) == ["Tight right"] and a.count(role(:alert)) == 0

  a.type(meaning(harmless), "Jump")
  a.reload()
  a.click("Carry on with rally 1")
  expect guesses(a) == ["Jump", "Tight right"] and a.browser_messages() == [] and has_notice(b)
}

test "a guess in the pause leaves another tab's save alone, and is saved once that has gone" {
  set_time_limit(120s)
  early = start_rally()
  open_after_three_seconds(early)
  later = open_notebook(rally_after(club(1), 2))
  later.click("On to stage 3")
  pause_and_open(later)
  store_rally(early, rally_after(club(4321), 1))
  other_save = early.stored(:unsent, "rally")
  early.type(meaning(harmless), "Jump")
  expect early.stored(:unsent, "rally") == other_save

  later.type(meaning(harmless), "Easy left")
  expect early.stored(:unsent, "rally") == other_save

  early.store(:unsent, "rally", none)
  later.type(meaning(harmless), "Tight left")
  early.reload()
  early.click("Carry on with rally 1")
  expect text_of(early, ".figures dd") == "2:27.48|+69.48|10"
  expect early.value(meaning(harmless)) == "Tight left"
}

test "with two tabs, the one that's out of date saves nothing, and its phrase book drops nothing" {
  set_time_limit(120s)
  first = open_notebook(rally_after(club(1), 3))
  second = open_title("/")
  store_rally(second, rally_after(club(4321), 1))
  second.click("Carry on with rally 4321")
  watcher = open_title("/")
  guess = meaning(rally_after(club(4321), 1).compliments_heard()[0].words())

  first.type(meaning(swans), "Jump")
  expect offer(watcher) == "Carry on with rally 4321"
  second.type(guess, "Jump")
  expect offer(watcher) == "Carry on with rally 4321"
  first.click("Open the phrase book")
  watcher.click("Carry on with rally 4321")
  expect watcher.value(guess) == "Jump" and first.has_text(css(".book"), "Swans")
}

test "two tabs at one stop have two questions between them" {
  set_time_limit(120s)
  a = open_notebook(rally_after(masters(1), 1))
  b = carry_on_in_new_tab("Masters rally 1")
  expect not has_notice(a) and not has_notice(b)
  a.click(ask_about(harmless))
  a.click(ask_about(charming))
  b.click(ask_about(swans))
  expect rows_that_light(b) == [] and text_of(b, ".questions b") == "2 questions left"
  expect has_notice(b) and not has_notice(a)
  b.click("Carry on with Masters rally 1")
  expect text_of(b, ".questions") == "0 questions left" and not has_notice(b)
  expect rows_that_light(b) == [harmless, charming]
}

test "a rally that began with nothing saved is driven unsaved, once another has been saved" {
  set_time_limit(5m)
  b = open_title("/?rally=2")
  b.click("Start the rally")
  b.click("Pause")
  store_rally(b, rally_after(club(1), 2))
  b.click("Notebook")
  expect not has_notice(b)
  b.press("p")
  for button in ["On to stage 2", "On to stage 3", "Open the phrase book"] {
    finish_stage(b)
    expect has_notice(b) and b.is_visible("Carry on with rally 1")
    b.click(button)
  }

  expect b.is_visible("Rally 2 complete") and b.is_visible("Race your best")
  expect carry_on_in_new_tab("rally 1").is_visible("Stage 2 of 3 complete")
}

test "driving an unsaved rally again asks nothing, and each copy's drive counts for your best" {
  set_time_limit(8m)
  b = open_title("/?rally=2")
  b.click("Start the rally")
  b.click("Pause")

  // A hidden tab isn't painted, which keeps the test quick.
  b.hide()
  a = start_rally()
  finish_stage(a)
  a.hide()
  b.show()
  b.click("Carry on")
  finish_rally(b)
  b.click("Drive it again")
  expect b.count(role(:dialog)) == 0 and text_of(b, ".clock small") == "Stage 1 · Gushing Fell"
  b.click("Pause")
  b.hide()
  a.show()
  for button in ["On to stage 2", "On to stage 3"] {
    a.click(button)
    finish_stage(a)
  }

  third = open_title("/?rally=1")
  expect offer(third) == "Carry on with rally 1" and third.is_visible("8:14.63")
  third.type("Rally number", "2")
  expect third.is_visible("8:12.87")
}

// test/back.mjs does this with the browser's own Back button.
test "a copy that never heard of a newer save finds out before it changes anything" {
  set_time_limit(120s)
  tab = open_notebook(rally_after(masters(1), each(1, 3)))
  newer = small_save(masters(1), 2)
  tab.store(:unsent, "rally", newer, is_heard: false)
  if tab.is_visible("Open the phrase book") {
    tab.click("Open the phrase book")
  } else {
    if each(true, false) {
      tab.type(meaning(harmless), "Jump")
    } else {
      tab.click(ask_about(swans))
    }

    expect has_notice(tab) and rows_that_light(tab) == []
  }

  is_kept = tab.stored(:unsent, "rally") == newer
  expect is_kept
}

test "the browser asks before an unsaved stop is left, and any copy may save once there's no save" {
  set_time_limit(120s)
  tab = open_notebook(rally_after(club(1), 1))
  store_rally(tab, rally_after(club(4321), 1))
  (guesses_first, is_dropped, guesses_after) =
    each((false, false, false), (true, true, false), (true, true, true))
  if guesses_first { tab.type(meaning(harmless), "Jump") }
  if is_dropped { tab.store(:unsent, "rally", none) }
  if guesses_after { tab.type(meaning(swans), "Tight right") }
  expect has_notice(tab) == not is_dropped
  expect tab.count(role(:alert)) == if guesses_after { 0 } else { 1 }
  tab.reload()
  expect tab.browser_messages() == if guesses_after { [] } else { ["Leave site?"] }
  if guesses_after {
    tab.click("Carry on with rally 1")
    expect guesses(tab) == ["Jump", "Tight right"]
  }
}

test "a yes to giving up or starting afresh leaves what another copy has since saved of that rally" {
  set_time_limit(120s)
  tab = open_notebook(rally_after(masters(1), 1))
  is_giving_up = each(true, false)
  if is_giving_up {
    for button in ["On to stage 2", "Pause", "Give up the rally"] { tab.click(button) }
  } else {
    tab.reload()
    tab.click("Start the rally")
  }

  newer = small_save(masters(1), 2)
  tab.store(:unsent, "rally", newer)
  tab.click(if is_giving_up { "Give it up" } else { "Start afresh" })
  expect tab.stored(:unsent, "rally") == newer
  expect if is_giving_up {
    tab.is_visible("Carry on with Masters rally 1")
  } else {
    tab.is_visible("Pause")
  }
}

type Deed = guess | ask | go_on | drive | give_up | carry_on | reload

// Those that write are the likeliest.
const deeds: List<Deed> = [
  :guess, :guess, :guess, :ask, :ask, :ask, :go_on, :go_on, :drive, :give_up, :carry_on, :carry_on,
  :reload,
]

// The button that does the deed, if the tab is showing one.
fn button_for(tab: BrowserTab, deed: Deed) -> Text? {
  match deed {
    :ask =>
      tab.texts(css("tr:has(.ask:enabled:not(.asked)) .slip")).first().map(it => ask_about(it))
    :go_on => tab.texts(css("footer button")).first_where(it => it != "Back")
    :carry_on => tab.texts(css("button")).first_where(it => it.starts_with("Carry on with"))
    else => none
  }
}

// Whether `later` has each of the stages and questions of `earlier`, and each guess but those that
// the player has changed since.
fn has_all_of(later: Save, earlier: Save, changed: [Text]) -> Bool {
  later.id() == earlier.id()
    and later.stages.starts_with(earlier.stages)
    and later.questions.starts_with(earlier.questions)
    and earlier.guesses.all(
      (compliment, guess) => changed.has(compliment.words())
        or later.guesses.get(compliment) == guess
    )
}

// Its trails are a pose long, which keeps the test quick.
fn small_save(id: RallyId, stages: Int) -> Text {
  trail = Trail { poses: Rally(id).run().trail().poses, ticks: 9000 }
  rally = Rally.after(id, List.filled(stages, Outcome { trail, crashes: 0 }), Map(), [])
  json.encode(Save.of(rally, :own_best, Ghost { name: "", trails: List.filled(3, trail) }))
}

fn save_in(text: Text?) -> Save? { json.decode<Save>(try text) }

test "whatever three copies do, a saved stage, guess or question goes only at the player's word" {
  set_time_limit(10m)
  var dice = random.new(each(1, 2))
  starts = [small_save(masters(1), 1), small_save(masters(1), 3), small_save(club(1), 2)]
  tabs = List.filled_by(3, _ => open_title("/"))
  for tab in tabs { tab.set_frame_rate(1) }

  // The save that each copy last wrote or carried on from, and the guesses changed in it since.
  var known = List<Text?>.filled(3, none)
  var changed = List<List<Text>>.filled(3, [])
  var held: Text? = none
  var has_driven = false
  for _ in 0..60 {
    at = dice.below(3)
    tab = tabs[at]
    if held is none and dice.below(3) == 0 {
      held = starts[dice.below(3)]
      tab.store(:unsent, "rally", held)
    }

    before = held
    is_behind = before is not none and before != known[at]
    slips = tab.texts(css(".notebook .slip"))
    deed = if slips.is_empty() { Deed.carry_on } else { deeds[dice.below(deeds.size)] }
    is_full = deed is :guess | :ask and dice.below(4) == 0
    is_paused = deed is :drive | :give_up and tab.count(role(:dialog)) == 1
    asked = if deed == :ask { tab.count(css(".asked")) } else { 0 }
    if is_full { tab.set_storage_full(true) }

    var may_drop = false
    if button_for(tab, deed) is some(button) {
      tab.click(button)
      if deed == :carry_on {
        known[at] = before
        changed[at] = []
      } else if button.starts_with("On to") {
        tab.click("Pause")
        tab.click("Notebook")
      } else if button == "Open the phrase book" {
        may_drop = not is_behind
        known[at] = none
        tab.click("A new rally")
      }
    } else if deed == :guess {
      words = slips[dice.below(3)]
      guess = if tab.value(meaning(words)) == "Jump" { "Easy left" } else { "Jump" }
      tab.type(meaning(words), guess)
      changed[at].push(words)

      // Refusing to save at all would lose nothing either.
      if not (is_behind or is_full) {
        expect save_in(tab.stored(:unsent, "rally")) is some(save)
          and save.guesses.any((it, meant) => it.words() == words and meant.warning() == guess)
      }
    } else if deed == :drive and is_paused and not has_driven {
      has_driven = true
      tab.press("p")
      finish_stage(tab)
    } else if deed == :give_up and is_paused {
      for button in ["Back", "Give up the rally", "Give it up"] { tab.click(button) }
      may_drop = not is_behind
      known[at] = none
    } else if deed == :reload {
      tab.reload()
      known[at] = none
    }

    if is_full { tab.set_storage_full(false) }
    after = tab.stored(:unsent, "rally")
    held = after
    (earlier, later) = (save_in(before), save_in(after))
    is_nothing_lost = match (earlier, later) {
      (none, _) => true
      (some(_), none) => may_drop
      (some(old_save), some(new_save)) => has_all_of(new_save, old_save, changed[at])
    }

    expect is_nothing_lost and (after == before or not is_behind)

    // Beside a save, each answer is paid for there, and a save has room for only two at a stop.
    if deed == :ask and earlier is some(save) {
      spent = (later?.questions.size else 0) - save.questions.size
      expect tab.count(css(".asked")) - asked == spent
    }

    if after != before {
      known[at] = after
      changed[at] = []
    }

    is_stale = after is not none and after != known[at]
    expect has_notice(tab) == (is_stale and tab.count(css(".notebook")) == 1)
  }
}
