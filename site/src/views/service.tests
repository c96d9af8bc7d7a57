import test_tabs { css }
import ../helpers { open_notebook, rally_after }
import ../rules/class { club, masters }

test "the notebook says that a hazard's warmth means nothing, while there's a stage to come"
    with test_tabs {
  set_time_limit(120s)
  stages = each(1, 2, 3)
  tab = open_notebook(rally_after(club(4321), stages))
  expect tab.is_visible(
    "Jumps, water splashes and narrow roads have compliments of their own, whose warmth means nothing."
  ) == (stages < 3)
  expect tab.count(css(".patterns")) == 0
}

test "every Masters notebook screen explains all three patterns" with test_tabs {
  set_time_limit(120s)
  tab = open_notebook(rally_after(masters(each(1, 2)), each(1, 3)))
  expect tab.texts(css(".patterns li")) == [
    "Each side has a topic, and warmer is tighter.",
    "Each side has a topic, and cooler is tighter.",
    "Easy, medium, tight and hairpin each have a topic, and the warmth tells left from right.",
  ]
}
