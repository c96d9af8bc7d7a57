import test_tabs { BrowserTab, css, wait }
import ../helpers {
  ask_about, charming, finish_stage, harmless, meaning, open_notebook, open_title, rally_after,
  rows, rows_that_light, swans, text_of,
}
import ../rules/class { club, masters }
import ../rules/stage { Leg, Stage }

with test_tabs

// The lit parts of the map are just those of this warning. The map begins at meter 20.
fn expect_lit(tab: BrowserTab, leg: Leg, warning: Str) {
  notes = Stage(masters(1), leg).road.notes.filter(note => note.feature.warning() == warning)
  road = (tab.attribute(css(".gravel"), "points") else "").words().list()
  expect tab.count(css(".meant")) == notes.size > 0
  for i, note in notes {
    expect tab.attribute(css(".meant:nth-child({i + 1} of .meant) polyline"), "points")
      == road[note.start - 20..=note.end - 20].join(" ").utf8()
  }
}

fn reload(tab: BrowserTab) {
  tab.reload()
  tab.click("Carry on with Masters rally 1")
}

// In Masters rally 1, dancing is left and the garden is right, and cooler is tighter.
test "a Masters rally answers two questions at each stop, through reloads and a restart" {
  set_time_limit(8m)
  tab = open_title("/?rally=1&class=masters")
  tab.click("Start the rally")
  finish_stage(tab)
  expect tab.count(css(".slip")) == 8 and rows(tab)[..2] == [harmless, charming]
  expect tab.count(css(".meant")) == 0 and rows_that_light(tab) == []
  expect text_of(tab, ".questions") == "2 questions left"

  tab.click(ask_about(harmless))
  expect_lit(tab, :dawn, "Hairpin left")
  expect text_of(tab, ".questions") == "1 question left" and tab.value(meaning(harmless)) == ""
  reload(tab)
  tab.click("Asked about “{harmless}”")
  expect text_of(tab, ".questions") == "1 question left" and rows_that_light(tab) == [harmless]
  tab.click(ask_about(charming))
  expect_lit(tab, :dawn, "Tight left")
  expect tab.texts(css(".ask:enabled")) == ["Asked", "Asked"] and tab.count(css(".ask")) == 8

  tab.click("On to stage 2")
  wait(1s)
  reload(tab)
  expect text_of(tab, ".questions") == "0 questions left"
  tab.click("On to stage 2")
  tab.click("Pause")
  tab.click("Restart this stage")
  finish_stage(tab)
  expect tab.count(css(".slip")) == 13 and rows_that_light(tab) == [harmless, charming]
  tab.hover(meaning(charming))
  expect_lit(tab, :dusk, "Tight left")
  expect text_of(tab, ".questions") == "2 questions left"

  tab.click("On to stage 3")
  finish_stage(tab)
  expect text_of(tab, ".questions") == "2 questions left"
  for entry in rally_after(masters(1), 0).phrase_book() {
    tab.type(meaning(entry.compliment.words()), entry.meaning.warning())
  }

  tab.click("Open the phrase book")
  expect text_of(tab, ".score strong") == "13 of 13"
  expect text_of(tab, "blockquote")
    == "So you understood every word, and drove like that on purpose."
  expect text_of(tab, ".pattern b") == "Each side has a topic, and cooler is tighter."

  tab.click("Drive it again")
  finish_stage(tab)
  expect text_of(tab, ".questions") == "2 questions left" and rows_that_light(tab) == []
  expect tab.address() == "/?rally=1&class=masters" and tab.count(css(".asked")) == 0
}

test "starting the same Masters rally afresh brings back its questions" {
  set_time_limit(3m)
  tab = open_notebook(rally_after(masters(1), 1))
  tab.click(ask_about(harmless))
  tab.click(ask_about(charming))
  expect text_of(tab, ".questions") == "0 questions left"
  tab.reload()
  tab.click("Start the rally")
  tab.click("Start afresh")
  finish_stage(tab)
  expect text_of(tab, ".questions") == "2 questions left" and rows_that_light(tab) == []
  expect tab.address() == "/?rally=1&class=masters"
}

test "every row offers all of its class's warnings, and Club needs no questions" {
  set_time_limit(120s)
  (id, warnings, buttons) = each((club(1), 11, 0), (masters(1), 13, 8))
  tab = open_notebook(rally_after(id, 1))
  expect tab.count(css("option")) == 8 * (1 + warnings) and tab.count(css(".ask")) == buttons
  expect rows_that_light(tab).size == 8 - buttons
  expect tab.count(css(".questions")) == min(buttons, 1)
}

test "the Masters notebook is in the order of the words, whatever they mean" {
  set_time_limit(120s)
  expect rows(open_notebook(rally_after(masters(1), 1)))[..4]
    == [harmless, charming, swans, "Your dancing has healed my soul!"]
}
