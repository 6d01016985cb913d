// Each part runs from 0 to 255.
pub data Color { red: F64, green: F64, blue: F64 }

pub fn rgb(hex: Int) -> Color {
  Color { red: F64(hex >> 16), green: F64((hex >> 8) & 0xff), blue: F64(hex & 0xff) }
}

pub fn mix(from: F64, to: F64, share: F64) -> F64 { from + (to - from) * share }

pub fn Color.mixed(self, other: Color, share: F64) -> Color {
  Color {
    red: mix(@red, other.red, share),
    green: mix(@green, other.green, share),
    blue: mix(@blue, other.blue, share),
  }
}

pub fn Color.scaled(self, brightness: F64) -> Color {
  Color { red: @red * brightness, green: @green * brightness, blue: @blue * brightness }
}

pub fn Color.css(self) -> Text { "rgb({byte(@red)},{byte(@green)},{byte(@blue)})" }

pub fn Color.faded(self, opacity: F64) -> Text {
  "rgba({byte(@red)},{byte(@green)},{byte(@blue)},{opacity.clamp(0.0, 1.0).round_to(3)})"
}

fn byte(part: F64) -> Int { part.to_int_clamped(0, 255) }

// Blends between colors that are given for temperatures, in rising order.
pub fn ramp(stops: [(Int, Int)], degrees: Int) -> Color {
  next = stops.find_where(stop => stop.0 >= degrees) else return rgb(stops[stops.size - 1].1)
  if next == 0 { return rgb(stops[0].1) }
  (low, high) = (stops[next - 1], stops[next])
  rgb(low.1).mixed(rgb(high.1), F64(degrees - low.0) / F64(high.0 - low.0))
}

test "a ramp blends between its stops, and is level beyond them" {
  colors = [-5, 5, 99].map(degrees => ramp([(0, 0x000010), (10, 0x642010)], degrees).css())
  expect colors == ["rgb(0,0,16)", "rgb(50,16,16)", "rgb(100,32,16)"]
}
