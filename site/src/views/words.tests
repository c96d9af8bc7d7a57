import ../helpers { color_class }
import ../rules/feature { Severity }

// A page test can only read the colors of a canvas, so this reads the style sheet itself.
const style_sheet: [u8] = embed "../../style.css"

// What follows `start`, up to the byte `end`.
fn between(text: Str, start: Str, end: u8) -> Str {
  (_, some(rest)) = text.cut_text(start) else panic("no {start} in the style sheet")
  rest.cut(end).0
}

// How light a class's background is, from 0 for black to 255 for white.
fn lightness(class: Str) -> Int {
  styles = style_sheet.utf8() else panic("the style sheet isn't text")
  expect styles.split_text(".{class}").list().size == 2
  value = between(between(styles, ".{class} \{", '}'), "background: ", ';').trim()
  color = if value.starts_with("var(") {
    between(styles, "{between(value, "var(", ')')}: ", ';')
  } else {
    value
  }

  code = color[1..].parse_digits(16) else panic("{color} isn't written as #rrggbb")
  (30 * (code >> 16) + 59 * ((code >> 8) & 255) + 11 * (code & 255)) / 100
}

test "the tighter the bend, the more deeply its praise is colored, by enough to see" {
  shades = Severity.all.map(severity => lightness(color_class(severity)))
  for i in 1..shades.size { expect shades[i] <= shades[i - 1] - 20 }
}
