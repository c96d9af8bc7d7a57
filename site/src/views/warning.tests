import test_tabs { css, in_row }
import ../helpers { open_notebook, rally_after }
import ../rules/class { club }

// One viewer's judgment of what each picture shows, so a new one has to be judged here.
table subject(picture: Str) -> Str {
  "M2 20h3c3 0 3-7 7-7s4 7 7 7h3M8 7l8-3"     => "a ramp"
  "M3 9q3-4 6 0t6 0 6 0M3 16q3-4 6 0t6 0 6 0" => "waves"
  "M4 22v-6l5-6v-8M20 22v-6l-5-6v-8"          => "two walls that close in"
  else                                        => "something else"
}

test "each hazard's sign shows that hazard" with test_tabs {
  set_time_limit(120s)
  tab = open_notebook(rally_after(club(4321), 3))
  tab.click("Open the phrase book")
  for (words, warning, picture) in [
    ("Angels hear your voice and resign!", "Jump", "a ramp"),
    ("Your dancing has healed my soul!", "Water splash", "waves"),
    ("I want your handwriting on my tomb!", "Road narrows", "two walls that close in"),
  ] {
    expect tab.texts(in_row(words, css(".meaning"))) == [warning]
    expect subject(tab.attribute(in_row(words, css(".meaning path")), "d") else "") == picture
  }
}
