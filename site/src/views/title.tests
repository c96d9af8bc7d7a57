import test_tabs { BrowserTab, css }
import ../helpers { open_title, rally_after, store_bests, store_rally, text_of }
import ../rules/class { club, masters }
import ../rules/records { Drive }

with test_tabs

fn hints(tab: BrowserTab) -> List<Text> {
  hints: List<Text> = ["might mean left", "The warmer the praise, the tighter", "is secret"]
  hints.filter(hint => tab.has_text(css("form"), hint))
}

test "a link chooses the class, and only Club's title says that warmer is tighter" {
  tab = open_title("/?rally=1&class=masters")
  expect tab.is_checked("Masters") and not tab.is_checked("Club") and hints(tab) == ["is secret"]
  tab.click("Club")
  expect hints(tab) == ["might mean left", "The warmer the praise, the tighter"]
  expect tab.is_checked("The Vicar")
  for address in ["/?rally=1", "/?rally=1&class=wizard", "/?rally=1&class=", "/"] {
    tab.visit(address)
    expect tab.is_checked("Club") and not tab.is_checked("Masters")
  }
}

test "the class that's chosen is the one that's driven, and is put in the address" {
  (link, choice, address, stage): (Text, Text, Text, Text) = each(
    ("/?rally=1", "Masters", "/?rally=1&class=masters", "Stage 1 · Gushing Wood"),
    ("/?rally=1&class=masters", "Club", "/?rally=1", "Stage 1 · Fawning Wood"),
  )
  tab = open_title(link)
  tab.click(choice)
  tab.click("Start the rally")
  expect tab.address() == address and text_of(tab, ".clock small") == stage
  tab.click("Pause")
  tab.click("Give up the rally")
  expect tab.is_checked(choice) and tab.value("Rally number") == "1"
}

// The button has the focus, which would scroll it into view, so the heading has to be in view too.
test "the title fits a laptop and a phone, even with a saved rally and a best to race" {
  set_time_limit(120s)
  tab = open_title("/?rally=1")
  store_bests(tab, [club(1), masters(1)].map(id => Drive.of(rally_after(id, 3))))
  store_rally(tab, rally_after(masters(9999), 1))
  for (width, height) in [(1280, 720), (390, 800)] {
    for address in ["/?rally=1", "/?rally=1&class=masters"] {
      tab.resize(width, height)
      tab.visit(address)
      expect tab.is_visible("Carry on with Masters rally 9999") and tab.is_visible("Your best")
      (heading, button) = (tab.bounding_box(css("h1")), tab.bounding_box("Start the rally"))
      expect heading.y >= 0.0 and button.y + button.height <= F64(height)
      expect tab.bounding_box(css(".sample")).y >= 0.0
      expect not tab.overflows_horizontally(css(".title"))
    }
  }
}
