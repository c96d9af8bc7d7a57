import test_tabs
import ../helpers { open_notebook, rally_after }
import ../rules/class { club }

test "the notebook says that a hazard's warmth means nothing, while there's a stage to come"
    with test_tabs {
  set_time_limit(120s)
  stages = each(1, 2, 3)
  tab = open_notebook(rally_after(club(4321), stages))
  expect tab.is_visible(
    "Jumps, water splashes and narrow roads have compliments of their own, whose warmth means nothing."
  ) == (stages < 3)
}
