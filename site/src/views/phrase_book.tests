import test_tabs { BrowserTab, css }
import ../helpers { arrow_bearings, open_notebook, rally_after, text_of }
import ../rules/class { club, masters }
import ../rules/code { Pattern }
import ../rules/stage { code_of }

with test_tabs

// The rows are the four lefts and the four rights, from easy to hairpin, and then the other five.
fn open_first_book_with(pattern: Pattern) -> BrowserTab {
  var number = 1
  while code_of(masters(number)).pattern() != pattern { number += 1 }
  tab = open_notebook(rally_after(masters(number), 3))
  tab.click("Open the phrase book")
  expect tab.texts(css(".book .meaning")) == [
    "Easy left", "Medium left", "Tight left", "Hairpin left", "Easy right", "Medium right",
    "Tight right", "Hairpin right", "Jump", "Water splash", "Road narrows", "Left tightens",
    "Right tightens",
  ]
  tab
}

// Each row's card, from 0 for the palest to 3 for the deepest.
fn shades(tab: BrowserTab) -> List<Int> {
  tab.texts(css(".book .slip")).map(words => {
    ["civil", "fond", "glowing", "rapturous"].find_where(
      warmth => tab.texts(css(".book .praise-{warmth}")).has(words)
    ) else panic("a card has no color")
  })
}

test "a Masters phrase book names its pattern, and its thirteen compliments follow it" {
  set_time_limit(120s)
  pattern = each(Pattern.all)
  tab = open_first_book_with(pattern)
  (named, topics, cards) =
    (text_of(tab, ".pattern b"), tab.texts(css(".book .words b")), shades(tab))
  (left, right) = (topics[0], topics[4])
  match pattern {
    :warmer_is_tighter => {
      expect named == "Each side has a topic, and warmer is tighter."
      expect cards[..8] == [0, 1, 2, 3, 0, 1, 2, 3]
    }
    :cooler_is_tighter => {
      expect named == "Each side has a topic, and cooler is tighter."
      expect cards[..8] == [3, 2, 1, 0, 3, 2, 1, 0]
    }
    :warmth_is_side => {
      expect named.ends_with("each have a topic, and the warmth tells left from right.")
      expect cards[..8] == List.filled(4, cards[0]) + List.filled(4, cards[4])
        and cards[0] != cards[4]
    }
  }

  if pattern == :warmth_is_side {
    expect topics[..4] == topics[4..8] and Set.of(topics[..4]).size == 4
  } else {
    expect topics[..8] == List.filled(4, left) + List.filled(4, right) and left != right
  }

  for topic in topics[8..] { expect topics.count(other => other == topic) == 1 }
}

test "a bend that tightens has a sign of its own, which points its way" {
  set_time_limit(120s)
  tab = open_first_book_with(:cooler_is_tighter)
  arrows = arrow_bearings(tab, ".book")
  expect arrows.size == 10 and arrows[8] < -10.0 and arrows[9] > 10.0
  pictures = List.filled_by(
    13,
    i => tab.attribute(css(".book tr:nth-of-type({i + 1}) .meaning path:first-child"), "d"),
  )
  expect pictures.count(picture => picture == pictures[11]) == 2 and pictures[12] == pictures[11]
  tab.resize(390, 800)
  expect not tab.overflows_horizontally(css(".book"))
}

test "a Club phrase book names no pattern" {
  set_time_limit(120s)
  tab = open_notebook(rally_after(club(1), 3))
  tab.click("Open the phrase book")
  expect tab.count(css(".pattern")) == 0 and tab.is_visible("Rally 1 complete")
}
