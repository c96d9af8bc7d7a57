import test_tabs
import ./helpers { open_notebook, open_title, rally_after, text_of }
import ./rules/class { RallyId, club, masters }

with test_tabs

test "a link names the rally, and a bad number can't be started" {
  tab = open_title("/?rally=77")
  expect tab.value("Rally number") == "77"
  tab.type("Rally number", each("", "0", "10000", "tea"))
  expect tab.is_disabled("Start the rally")
    and tab.is_visible("Kindly choose a number from 1 to 9999.")
  tab.click("Another rally")
  number = tab.value("Rally number")
  tab.click("The Baron")
  tab.click("Start the rally")
  expect tab.address() == "/?rally={number}"
    and text_of(tab, ".gap small") == "Level with the Baron"
}

test "a link with a bad number offers a rally anyway" {
  expect not open_title("/?rally=-3").is_disabled("Start the rally")
}

test "a new rally leaves just its class in the address" {
  set_time_limit(120s)
  (id, address): (RallyId, Text) = each((club(1), "/"), (masters(1), "/?class=masters"))
  tab = open_notebook(rally_after(id, 3))
  tab.click("Open the phrase book")
  tab.click("A new rally")
  expect tab.address() == address
}
