// Several copies of the page, with the one saved rally between them.
import json
import test_tabs { BrowserTab, css, role }
import ./helpers { finish_stage, open_notebook, open_title, rally_after, store_rally, text_of }
import ./rules/class { club, masters }
import ./rules/ghost { Ghost }
import ./rules/save { Save }

with test_tabs

const harmless = "Your dancing harms nobody."
const charming = "Your dancing is quite charming."
const swans = "Swans envy your dancing!"

fn meaning(words: Str) -> Text { "Meaning of “{words}”" }
fn ask_about(words: Str) -> Text { "Ask about “{words}”" }

fn has_notice(tab: BrowserTab) -> Bool {
  text_of(tab, "[role=alert]").contains("Another copy has saved since")
}

fn guesses(tab: BrowserTab) -> List<Text> {
  tab.texts(css(".slip")).map(words => tab.value(meaning(words))).filter(it => not it.is_empty())
}

fn rows_that_light(tab: BrowserTab) -> List<Text> {
  tab.texts(css(".slip")).filter(words => {
    tab.hover(meaning(words))
    tab.count(css(".meant")) > 0
  })
}

fn carry_on_in_new_tab(name: Str) -> BrowserTab {
  tab = open_title("/")
  tab.click("Carry on with {name}")
  tab
}

test "a guess in a tab that's behind loses nothing, and it can carry on from the newer save" {
  set_time_limit(4m)
  a = open_notebook(rally_after(club(1), 1))
  a.click("On to stage 2")
  a.click("Pause")
  b = carry_on_in_new_tab("rally 1")
  b.click("On to stage 2")
  finish_stage(b)
  b.type(meaning(swans), "Tight right")

  newer = b.stored(:unsent, "rally")
  a.click("Notebook")
  a.type(meaning(harmless), "Easy right")
  is_kept = a.stored(:unsent, "rally") == newer
  expect is_kept and has_notice(a) and not has_notice(b) and guesses(a) == ["Easy right"]
  a.click("Carry on with rally 1")
  expect a.is_visible("Stage 2 of 3 complete") and text_of(a, ".figures dd").starts_with("2:27.48")
  expect guesses(a) == ["Tight right"] and a.count(role(:alert)) == 0

  a.type(meaning(harmless), "Jump")
  a.reload()
  a.click("Carry on with rally 1")
  expect guesses(a) == ["Jump", "Tight right"] and a.browser_messages() == [] and has_notice(b)
}

test "two tabs at one stop have two questions between them" {
  set_time_limit(120s)
  a = open_notebook(rally_after(masters(1), 1))
  b = carry_on_in_new_tab("Masters rally 1")
  expect not has_notice(a) and not has_notice(b)
  a.click(ask_about(harmless))
  a.click(ask_about(charming))
  b.click(ask_about(swans))
  expect rows_that_light(b) == [] and text_of(b, ".questions b") == "2 questions left"
  expect has_notice(b) and not has_notice(a)
  b.click("Carry on with Masters rally 1")
  expect text_of(b, ".questions") == "0 questions left" and not has_notice(b)
  expect rows_that_light(b) == [harmless, charming]
}

test "a rally that began with nothing saved is driven unsaved, once another has been saved" {
  set_time_limit(5m)
  b = open_title("/?rally=2")
  b.click("Start the rally")
  b.click("Pause")
  store_rally(b, rally_after(club(1), 2))
  b.click("Notebook")
  expect not has_notice(b)
  b.press("p")
  for button in ["On to stage 2", "On to stage 3", "Open the phrase book"] {
    finish_stage(b)
    expect has_notice(b) and b.is_visible("Carry on with rally 1")
    b.click(button)
  }

  expect b.is_visible("Rally 2 complete") and b.is_visible("Race your best")
  expect carry_on_in_new_tab("rally 1").is_visible("Stage 2 of 3 complete")
}

// test/back.mjs does this with the browser's own Back button.
test "a copy that never heard of a newer save finds out before it changes anything" {
  set_time_limit(120s)
  tab = open_notebook(rally_after(masters(1), each(1, 3)))
  newer = json.encode(
    Save.of(rally_after(masters(1), 2), :rival(:duchess), Ghost.of(:duchess, masters(1)))
  )
  tab.store(:unsent, "rally", newer, is_heard: false)
  if tab.is_visible("Open the phrase book") {
    tab.click("Open the phrase book")
  } else {
    if each(true, false) {
      tab.type(meaning(harmless), "Jump")
    } else {
      tab.click(ask_about(swans))
    }

    expect has_notice(tab) and rows_that_light(tab) == []
  }

  is_kept = tab.stored(:unsent, "rally") == newer
  expect is_kept
}

test "the browser asks before an unsaved stop is left, and any copy may save once there's no save" {
  set_time_limit(120s)
  tab = open_notebook(rally_after(club(1), 1))
  store_rally(tab, rally_after(club(4321), 1))
  (guesses_first, is_dropped, guesses_after) =
    each((false, false, false), (true, true, false), (true, true, true))
  if guesses_first { tab.type(meaning(harmless), "Jump") }
  if is_dropped { tab.store(:unsent, "rally", none) }
  if guesses_after { tab.type(meaning(swans), "Tight right") }
  expect has_notice(tab) == not is_dropped
  expect tab.count(role(:alert)) == if guesses_after { 0 } else { 1 }
  tab.reload()
  expect tab.browser_messages() == if guesses_after { [] } else { ["Leave site?"] }
  if guesses_after {
    tab.click("Carry on with rally 1")
    expect guesses(tab) == ["Jump", "Tight right"]
  }
}
