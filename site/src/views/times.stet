// How times are written. A tick is a hundredth of a second.

pub fn stopwatch(ticks: Int) -> Text {
  "{ticks / 6000}:{(ticks / 100 % 60).zero_pad(2)}.{(ticks % 100).zero_pad(2)}"
}

// A gap has a plus sign when the player is behind, as on a timing screen.
pub fn gap(ticks: Int) -> Text {
  "{if ticks < 0 { "−" } else { "+" }}{ticks.abs() / 100}.{(ticks.abs() % 100).zero_pad(2)}"
}

expect stopwatch(0) == "0:00.00" and stopwatch(5999) == "0:59.99" and stopwatch(66105) == "11:01.05"
expect gap(0) == "+0.00" and gap(-7) == "−0.07" and gap(6150) == "+61.50"

pub fn standing(ticks_behind: Int, ghost_name: Str) -> Text {
  words = if ticks_behind < 0 {
    "Ahead of"
  } else if ticks_behind > 0 {
    "Behind"
  } else {
    "Level with"
  }

  "{words} {ghost_name[..1].lower_ascii()}{ghost_name[1..]}"
}

expect standing(-1, "The Vicar") == "Ahead of the Vicar"
  and standing(1, "The Baron") == "Behind the Baron"
