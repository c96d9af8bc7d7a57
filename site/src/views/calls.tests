import test_tabs { BrowserTab, css }
import ../helpers { color_class, drive_flat_out, open_notebook, rally_after, start_rally }
import ../rules/class { club, masters }
import ../rules/run { Run }
import ../rules/survey { Note }

with test_tabs

// The features that should have cards. This goes by the road, and not by `calls_to_come`.
fn notes_due(run: Run) -> List<Note> {
  run.stage.road.notes[..run.navigator.calls.size].filter(note => run.car.meter < note.end)
}

fn card_for(run: Run, note: Note) -> Text {
  meters = note.start - run.car.meter
  distance = if meters > 0 { "{(meters + 9) / 10}0 m" } else { "now" }
  "{run.navigator.code.translate(note.feature).words()} {distance}"
}

// A style sheet could still turn the list over, or push it out of the window.
fn expect_cards_to_run_down(tab: BrowserTab, width: F64, height: F64) {
  var bottom = 0.0
  for card in tab.bounding_boxes(css(".praise")) {
    expect card.y >= bottom and card.y + card.height <= height
    expect card.x >= 0.0 and card.x + card.width <= width
    bottom = card.y + card.height
  }
}

// Stage 1 has nothing but bends, and has every kind.
fn expect_bends_to_show_their_severity(tab: BrowserTab, notes: [Note]) {
  for i, note in notes {
    :bend(_, severity) = note.feature else panic("stage 1 has only bends")
    expect tab.count(css(".praise:nth-child({i + 1}).{color_class(severity)}")) == 1
  }

  // The navigator's face goes by his latest call.
  is_sharp = notes.last()?.feature is some(:bend(_, :tight | :hairpin))
  expect (tab.count(css(".frantic")) == 1) == is_sharp
}

test "all through a stage, the cards are the calls to come, nearest first and each in its color" {
  set_time_limit(3m)
  tab = start_rally()
  tab.resize(390, 700)
  var most_cards = 0
  drive_flat_out(tab, club(1), :dawn, run => {
    cards = tab.texts(css(".praise"))
    expect cards == notes_due(run).map(note => card_for(run, note))
    if not cards.is_empty() { expect_cards_to_run_down(tab, 390.0, 700.0) }
    expect_bends_to_show_their_severity(tab, notes_due(run))
    most_cards = max(most_cards, cards.size)
  })

  expect most_cards >= 2
}

// Cooler is tighter in this rally, and stage 2 has every kind of feature.
test "in Masters, a card's color and the navigator's face go by the words, and not their meaning" {
  set_time_limit(4m)
  tab = open_notebook(rally_after(masters(1), 1))
  tab.resize(390, 700)
  tab.click("On to stage 2")
  drive_flat_out(tab, masters(1), :dusk, run => {
    cards = tab.texts(css(".praise"))
    expect cards == notes_due(run).map(note => card_for(run, note))
    if not cards.is_empty() { expect_cards_to_run_down(tab, 390.0, 700.0) }
    said = notes_due(run).map(note => run.navigator.code.translate(note.feature))
    for i, compliment in said {
      expect tab.count(css(".praise:nth-child({i + 1}).praise-{compliment.warmth.name}")) == 1
    }

    expect (tab.count(css(".frantic")) == 1) == (said.last()?.words().ends_with("!") == true)
  })
}
