import test_tabs { css }
import ./helpers { finish_stage }

with test_tabs

test "a reload between stages asks before it throws away the times and the guesses" {
  set_time_limit(120s)
  tab = helpers.start_rally()
  finish_stage(tab)
  tab.type("Meaning of “Swans envy your dancing!”", "Tight right")
  tab.reload()
  expect tab.browser_messages() == ["Leave site?"] and tab.count(css(".title")) == 1
}
