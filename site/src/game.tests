import test_tabs { css }
import ./helpers { finish_stage, open_title }

with test_tabs

test "a reload between stages asks before it throws away the times and the guesses" {
  set_time_limit(120s)
  tab = helpers.start_rally()
  finish_stage(tab)
  tab.type("Meaning of “Swans envy your dancing!”", "Tight right")
  tab.reload()
  expect tab.browser_messages() == ["Leave site?"] and tab.count(css(".title")) == 1
}

test "the browser asks before the page is left just when a rally is under way" {
  set_time_limit(120s)
  (clicks, is_under_way): (List<Text>, Bool) = each(
    ([], false),
    (["Start the rally"], true),
    (["Start the rally", "Pause"], true),
    (["Start the rally", "Pause", "Restart this stage"], true),
    (["Start the rally", "Pause", "Give up the rally"], false),
  )
  tab = open_title("/?rally=1")
  for button in clicks { tab.click(button) }
  tab.visit("/?rally=2")
  expect tab.browser_messages() == if is_under_way { ["Leave site?"] } else { [] }
}
