// Red, green and blue are from 0 to 255.
pub data Color { red: F64, green: F64, blue: F64, opacity: F64 = 1.0 }
pub Color is vector

pub fn hex(code: Int) -> Color {
  Color { red: F64(code >> 16), green: F64((code >> 8) & 255), blue: F64(code & 255) }
}

// The model maker's materials.
pub const card = hex(0xfffdf7)
pub const graphite = hex(0x33333c)
pub const red_pencil = hex(0xd2372b)
pub const blue_pencil = hex(0x1f74c4)
pub const felt = hex(0xe2527a)
pub const basswood = hex(0xe6cfa6)
pub const brass = hex(0xe9b53c)

pub fn Color.mix(self, other: Color, amount: F64) -> Color { self + (other - self) * amount }
pub fn Color.faded(self, opacity: F64) -> Color { Color { ..self, opacity: @opacity * opacity } }

// `light` is from 0 to 1. Shade is a little blue, as it is on white card by a window.
pub fn Color.lit(self, light: F64) -> Color {
  Color { ..self, red: @red * 0.62, green: @green * 0.62, blue: @blue * 0.7 }.mix(self, light)
}

pub fn Color.css(self) -> Text {
  "#{digits(@red)}{digits(@green)}{digits(@blue)}{digits(@opacity * 255.0)}"
}

fn digits(channel: F64) -> Text { channel.round().to_int_clamped(0, 255).hex(2) }

expect hex(0x102030).faded(0.5).css() == "#10203080"
expect hex(0).mix(hex(0x204060), 0.5).css() == "#102030ff"
