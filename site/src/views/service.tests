import test_tabs { css }
import ../helpers { open_notebook, rally_after, text_of }
import ../rules/class { RallyId, club, masters }

with test_tabs

test "the notebook says that a hazard's warmth means nothing, while there's a stage to come" {
  set_time_limit(120s)
  stages = each(1, 2, 3)
  tab = open_notebook(rally_after(club(4321), stages))
  expect tab.is_visible(
    "Jumps, water splashes and narrow roads have compliments of their own, whose warmth means nothing."
  ) == (stages < 3)
  expect tab.count(css(".patterns")) == 0
}

test "every Masters notebook screen explains all three patterns" {
  set_time_limit(120s)
  tab = open_notebook(rally_after(masters(each(1, 2)), each(1, 3)))
  expect tab.texts(css(".patterns li")) == [
    "Each side has a topic, and warmer is tighter.",
    "Each side has a topic, and cooler is tighter.",
    "Easy, medium, tight and hairpin each have a topic, and the warmth tells left from right.",
  ]
}

test "a stop tells of the next stage's weather, or else that it's the last chance to guess" {
  set_time_limit(120s)
  (stages, next): (Int, Text) =
    each((1, "Next: thick fog at dusk."), (2, "Next: pea soup at midnight."), (3, ""))
  tab = open_notebook(rally_after(club(1), stages))
  expect text_of(tab, "footer p") == next
  expect tab.has_text(css(".notebook"), "Pencil in a guess") == (stages < 3)
  expect tab.is_visible("This is your last chance to change your guesses.") == (stages == 3)
}

test "a stop's hint says how to light the map in its class" {
  set_time_limit(120s)
  (id, hint): (RallyId, Text) = each(
    (club(1), "Point at a compliment to see which parts of the road it was about."),
    (
      masters(1),
      "Ask about a compliment to see which parts of the road it was about. After that, just point at it. Questions can't be saved up.",
    ),
  )
  expect text_of(open_notebook(rally_after(id, 1)), ".hint") == hint
}
