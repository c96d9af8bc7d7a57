// Each part goes from 0 to 255.
pub data Color { red: F64, green: F64, blue: F64 }
pub Color is vector

// The rally's colors, which the car, the banners and the striped walls share.
pub const rally_red = hex(0xc22f3d)
pub const cream = hex(0xf6efdc)

pub fn hex(code: Int) -> Color {
  Color { red: F64((code >> 16) & 255), green: F64((code >> 8) & 255), blue: F64(code & 255) }
}

pub fn Color.mixed(self, other: Color, part: F64) -> Color { self + (other - self) * part }

pub fn Color.css(self, opacity: F64 = 1.0) -> Text {
  "rgb({byte(@red)} {byte(@green)} {byte(@blue)} / {(opacity * 100.0).to_int_clamped(0, 100)}%)"
}

fn byte(part: F64) -> Int { part.to_int_clamped(0, 255) }

expect hex(0xff8000).mixed(hex(0x0080ff), 0.2).css(opacity: 0.5) == "rgb(204 128 51 / 50%)"
