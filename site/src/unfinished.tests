// Several copies of the page, with the one saved rally between them.
import json
import random
import test_tabs { BrowserTab, css, role }
import ./helpers {
  ask_about, charming, finish_stage, harmless, meaning, open_notebook, open_title, rally_after,
  rows, rows_that_light, store_rally, swans, text_of,
}
import ./rules/class { RallyId, club, masters }
import ./rules/ghost { Ghost }
import ./rules/rally { Rally }
import ./rules/run { Outcome }
import ./rules/save { Save }
import ./rules/trail { Trail }

with test_tabs

fn has_notice(tab: BrowserTab) -> Bool {
  text_of(tab, "[role=alert]").contains("Another copy has saved since")
}

fn guesses(tab: BrowserTab) -> List<Text> {
  rows(tab).map(words => tab.value(meaning(words))).filter(it => not it.is_empty())
}

fn carry_on_in_new_tab(name: Str) -> BrowserTab {
  tab = open_title("/")
  tab.click("Carry on with {name}")
  tab
}

test "a guess in a tab that's behind loses nothing, and it can carry on from the newer save" {
  set_time_limit(4m)
  a = open_notebook(rally_after(club(1), 1))
  a.click("On to stage 2")
  a.click("Pause")
  b = carry_on_in_new_tab("rally 1")
  b.click("On to stage 2")
  finish_stage(b)
  b.type(meaning(swans), "Tight right")

  newer = b.stored(:unsent, "rally")
  a.click("Notebook")
  a.type(meaning(harmless), "Easy right")
  is_kept = a.stored(:unsent, "rally") == newer
  expect is_kept and has_notice(a) and not has_notice(b) and guesses(a) == ["Easy right"]
  a.click("Carry on with rally 1")
  expect a.is_visible("Stage 2 of 3 complete") and text_of(a, ".figures dd").starts_with("2:27.48")
  expect guesses(a) == ["Tight right"] and a.count(role(:alert)) == 0

  a.type(meaning(harmless), "Jump")
  a.reload()
  a.click("Carry on with rally 1")
  expect guesses(a) == ["Jump", "Tight right"] and a.browser_messages() == [] and has_notice(b)
}

test "two tabs at one stop have two questions between them" {
  set_time_limit(120s)
  a = open_notebook(rally_after(masters(1), 1))
  b = carry_on_in_new_tab("Masters rally 1")
  expect not has_notice(a) and not has_notice(b)
  a.click(ask_about(harmless))
  a.click(ask_about(charming))
  b.click(ask_about(swans))
  expect rows_that_light(b) == [] and text_of(b, ".questions b") == "2 questions left"
  expect has_notice(b) and not has_notice(a)
  b.click("Carry on with Masters rally 1")
  expect text_of(b, ".questions") == "0 questions left" and not has_notice(b)
  expect rows_that_light(b) == [harmless, charming]
}

test "a rally that began with nothing saved is driven unsaved, once another has been saved" {
  set_time_limit(5m)
  b = open_title("/?rally=2")
  b.click("Start the rally")
  b.click("Pause")
  store_rally(b, rally_after(club(1), 2))
  b.click("Notebook")
  expect not has_notice(b)
  b.press("p")
  for button in ["On to stage 2", "On to stage 3", "Open the phrase book"] {
    finish_stage(b)
    expect has_notice(b) and b.is_visible("Carry on with rally 1")
    b.click(button)
  }

  expect b.is_visible("Rally 2 complete") and b.is_visible("Race your best")
  expect carry_on_in_new_tab("rally 1").is_visible("Stage 2 of 3 complete")
}

// test/back.mjs does this with the browser's own Back button.
test "a copy that never heard of a newer save finds out before it changes anything" {
  set_time_limit(120s)
  tab = open_notebook(rally_after(masters(1), each(1, 3)))
  newer = small_save(masters(1), 2)
  tab.store(:unsent, "rally", newer, is_heard: false)
  if tab.is_visible("Open the phrase book") {
    tab.click("Open the phrase book")
  } else {
    if each(true, false) {
      tab.type(meaning(harmless), "Jump")
    } else {
      tab.click(ask_about(swans))
    }

    expect has_notice(tab) and rows_that_light(tab) == []
  }

  is_kept = tab.stored(:unsent, "rally") == newer
  expect is_kept
}

test "the browser asks before an unsaved stop is left, and any copy may save once there's no save" {
  set_time_limit(120s)
  tab = open_notebook(rally_after(club(1), 1))
  store_rally(tab, rally_after(club(4321), 1))
  (guesses_first, is_dropped, guesses_after) =
    each((false, false, false), (true, true, false), (true, true, true))
  if guesses_first { tab.type(meaning(harmless), "Jump") }
  if is_dropped { tab.store(:unsent, "rally", none) }
  if guesses_after { tab.type(meaning(swans), "Tight right") }
  expect has_notice(tab) == not is_dropped
  expect tab.count(role(:alert)) == if guesses_after { 0 } else { 1 }
  tab.reload()
  expect tab.browser_messages() == if guesses_after { [] } else { ["Leave site?"] }
  if guesses_after {
    tab.click("Carry on with rally 1")
    expect guesses(tab) == ["Jump", "Tight right"]
  }
}

test "a yes to giving up or starting afresh leaves what another copy has since saved of that rally" {
  set_time_limit(120s)
  tab = open_notebook(rally_after(masters(1), 1))
  is_giving_up = each(true, false)
  if is_giving_up {
    for button in ["On to stage 2", "Pause", "Give up the rally"] { tab.click(button) }
  } else {
    tab.reload()
    tab.click("Start the rally")
  }

  newer = small_save(masters(1), 2)
  tab.store(:unsent, "rally", newer)
  tab.click(if is_giving_up { "Give it up" } else { "Start afresh" })
  expect tab.stored(:unsent, "rally") == newer
  expect if is_giving_up {
    tab.is_visible("Carry on with Masters rally 1")
  } else {
    tab.is_visible("Pause")
  }
}

type Deed = guess | ask | go_on | drive | give_up | carry_on | reload

// Those that write are the likeliest.
const deeds: List<Deed> = [
  :guess, :guess, :guess, :ask, :ask, :ask, :go_on, :go_on, :drive, :give_up, :carry_on, :carry_on,
  :reload,
]

// The button that does the deed, if the tab is showing one.
fn button_for(tab: BrowserTab, deed: Deed) -> Text? {
  match deed {
    :ask =>
      tab.texts(css("tr:has(.ask:enabled:not(.asked)) .slip")).first().map(it => ask_about(it))
    :go_on => tab.texts(css("footer button")).first_where(it => it != "Back")
    :carry_on => tab.texts(css("button")).first_where(it => it.starts_with("Carry on with"))
    else => none
  }
}

// Whether `later` has each of the stages and questions of `earlier`, and each guess but those that
// the player has changed since.
fn has_all_of(later: Save, earlier: Save, changed: [Text]) -> Bool {
  later.id() == earlier.id()
    and later.stages.starts_with(earlier.stages)
    and later.questions.starts_with(earlier.questions)
    and earlier.guesses.all(
      (compliment, guess) => changed.has(compliment.words())
        or later.guesses.get(compliment) == guess
    )
}

// Its trails are a pose long, which keeps the test quick.
fn small_save(id: RallyId, stages: Int) -> Text {
  trail = Trail { poses: Rally(id).run().trail().poses, ticks: 9000 }
  rally = Rally.after(id, List.filled(stages, Outcome { trail, crashes: 0 }), Map(), [])
  json.encode(Save.of(rally, :own_best, Ghost { name: "", trails: List.filled(3, trail) }))
}

fn save_in(text: Text?) -> Save? { json.decode<Save>(try text) }

test "whatever three copies do, a saved stage, guess or question goes only at the player's word" {
  set_time_limit(10m)
  var dice = random.new(each(1, 2))
  starts = [small_save(masters(1), 1), small_save(masters(1), 3), small_save(club(1), 2)]
  tabs = List.filled_by(3, _ => open_title("/"))
  for tab in tabs { tab.set_frame_rate(1) }

  // The save that each copy last wrote or carried on from, and the guesses changed in it since.
  var known = List<Text?>.filled(3, none)
  var changed = List<List<Text>>.filled(3, [])
  var held: Text? = none
  var has_driven = false
  for _ in 0..60 {
    at = dice.below(3)
    tab = tabs[at]
    if held is none and dice.below(3) == 0 {
      held = starts[dice.below(3)]
      tab.store(:unsent, "rally", held)
    }

    before = held
    is_behind = before is not none and before != known[at]
    slips = tab.texts(css(".notebook .slip"))
    deed = if slips.is_empty() { Deed.carry_on } else { deeds[dice.below(deeds.size)] }
    is_full = deed is :guess | :ask and dice.below(4) == 0
    is_paused = deed is :drive | :give_up and tab.count(role(:dialog)) == 1
    asked = if deed == :ask { tab.count(css(".asked")) } else { 0 }
    if is_full { tab.set_storage_full(true) }

    var may_drop = false
    if button_for(tab, deed) is some(button) {
      tab.click(button)
      if deed == :carry_on {
        known[at] = before
        changed[at] = []
      } else if button.starts_with("On to") {
        tab.click("Pause")
        tab.click("Notebook")
      } else if button == "Open the phrase book" {
        may_drop = not is_behind
        known[at] = none
        tab.click("A new rally")
      }
    } else if deed == :guess {
      words = slips[dice.below(3)]
      guess = if tab.value(meaning(words)) == "Jump" { "Easy left" } else { "Jump" }
      tab.type(meaning(words), guess)
      changed[at].push(words)

      // Refusing to save at all would lose nothing either.
      if not (is_behind or is_full) {
        expect save_in(tab.stored(:unsent, "rally")) is some(save)
          and save.guesses.any((it, meant) => it.words() == words and meant.warning() == guess)
      }
    } else if deed == :drive and is_paused and not has_driven {
      has_driven = true
      tab.press("p")
      finish_stage(tab)
    } else if deed == :give_up and is_paused {
      for button in ["Back", "Give up the rally", "Give it up"] { tab.click(button) }
      may_drop = not is_behind
      known[at] = none
    } else if deed == :reload {
      tab.reload()
      known[at] = none
    }

    if is_full { tab.set_storage_full(false) }
    after = tab.stored(:unsent, "rally")
    held = after
    (earlier, later) = (save_in(before), save_in(after))
    is_nothing_lost = match (earlier, later) {
      (none, _) => true
      (some(_), none) => may_drop
      (some(old_save), some(new_save)) => has_all_of(new_save, old_save, changed[at])
    }

    expect is_nothing_lost and (after == before or not is_behind)

    // Beside a save, each answer is paid for there, and a save has room for only two at a stop.
    if deed == :ask and earlier is some(save) {
      spent = (later?.questions.size else 0) - save.questions.size
      expect tab.count(css(".asked")) - asked == spent
    }

    if after != before {
      known[at] = after
      changed[at] = []
    }

    is_stale = after is not none and after != known[at]
    expect has_notice(tab) == (is_stale and tab.count(css(".notebook")) == 1)
  }
}
