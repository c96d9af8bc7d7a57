import test_tabs { BrowserTab, css, wait }
import ../helpers { drive_flat_out, start_rally }
import ../rules/run { Run }

with test_tabs

// What each card should say, from the top down. This goes by the road, and not by `calls_to_come`.
fn cards_due(run: Run) -> List<Text> {
  var cards = List<Text>()
  for note in run.stage.road.notes[..run.navigator.calls.size] {
    if run.car.meter >= note.end { continue }
    meters = note.start - run.car.meter
    distance = if meters > 0 { "{(meters + 9) / 10}0 m" } else { "now" }
    cards.push("{run.navigator.code.translate(note.feature).words()} {distance}")
  }

  cards
}

// A style sheet could still turn the list over, or push it out of the window.
fn expect_cards_to_run_down(tab: BrowserTab, width: F64, height: F64) {
  var bottom = 0.0
  for card in tab.bounding_boxes(css(".praise")) {
    expect card.y >= bottom and card.y + card.height <= height
    expect card.x >= 0.0 and card.x + card.width <= width
    bottom = card.y + card.height
  }
}

test "all through a stage, the cards are the calls to come, with the nearest at the top" {
  set_time_limit(3m)
  tab = start_rally()
  tab.resize(390, 700)
  var most_cards = 0
  drive_flat_out(tab, :dawn, run => {
    cards = tab.texts(css(".praise"))
    expect cards == cards_due(run)
    if not cards.is_empty() { expect_cards_to_run_down(tab, 390.0, 700.0) }
    most_cards = max(most_cards, cards.size)
  })

  expect most_cards >= 2
}
