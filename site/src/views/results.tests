import test_tabs { css }
import ../helpers { finish_rally, open_notebook, open_title, rally_after }
import ../rules/class { club }
import ../rules/rally { Rally }
import ../rules/run { Outcome }
import ../rules/trail { Trail }

test "the results say when a drive is too long to keep, which 20 minutes exactly isn't"
    with test_tabs {
  set_time_limit(120s)
  (last_stage, in_all, is_too_long): (u32, Text, Bool) =
    each((40_000, "20:00.00", false), (40_001, "20:00.01", true))
  trail = rally_after(club(4321), 1).run().trail()
  outcomes = [40_000, 40_000, last_stage].map(ticks => Outcome {
    trail: Trail { ..trail, ticks },
    crashes: 0,
  })

  tab = open_notebook(Rally.after(club(4321), outcomes, Map(), []))
  tab.click("Open the phrase book")
  expect tab.texts(css(".times .total"))[1] == in_all
  expect tab.is_visible("This drive took over 20 minutes, so it was too long to keep.")
    == is_too_long

  // The save came without its record, which carrying on has made.
  expect tab.is_visible("Race your best") == not is_too_long
}

// app.tests has her times in Club rally 1, which are 1:24.12, 1:18.00 and 1:37.42.
test "in a Masters rally, the rival's times are from the Masters roads" with test_tabs {
  set_time_limit(5m)
  tab = open_title("/?rally=1&class=masters")
  tab.click("The Duchess")
  tab.click("Start the rally")
  finish_rally(tab)
  expect tab.texts(css(".times th"))[2] == "The Duchess"
  expect tab.texts(css(".times td")).chunks(4).map(row => row[2])
    == ["1:09.65", "1:42.86", "1:45.63", "4:38.14"]
}

test "the last word goes by the share of the class's compliments that were understood" {
  expect [0, 5, 6, 10, 11].map(solved => grasp(solved, 11))
    == [:little, :little, :most, :most, :everything]
  expect [0, 6, 7, 11, 12, 13].map(solved => grasp(solved, 13))
    == [:little, :little, :most, :most, :most, :everything]
}
