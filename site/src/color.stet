// A color, its six hex digits, and its contrast with another by WCAG 2.
import codec
import colors { srgb_to_linear }

pub data Color { red: u8, green: u8, blue: u8 }

// For a color that's written in the source, as in `rgb(0xfbf0d9)`.
pub fn rgb(bits: u32) -> Color {
  Color { red: u8(bits / 0x10000), green: u8(bits / 0x100 % 0x100), blue: u8(bits % 0x100) }
}

// Reads six hex digits in either case, with or without "#".
pub fn Color.parse(text: Str) -> Color? {
  channels = try codec.from_hex(text.strip_prefix("#") else text)
  [red, green, blue] = channels else return none
  Color { red, green, blue }
}

pub fn Color.digits(self) -> Text { codec.hex([@red, @green, @blue]) }

pub fn Color.hex(self) -> Text { "#{@digits()}" }

// A view's styles can't be made from text. They take this, and write it as #rrggbbff.
pub fn Color.css(self) -> colors.Color { colors.rgb(@red, @green, @blue) }

// Light is counted in whole parts, so that claims about contrast are exact. There are so many that
// it's about as fine as a float.
const full_light = 100_000_000_000_000

type Light = Int where 0 <= it <= full_light

const lights: List<Light> = List.filled_by(256, channel => light_of(channel))

fn light_of(channel: Int) -> Light {
  (srgb_to_linear(F64(channel) / 255.0) * F64(full_light)).round().to_int() else panic("not finite")
}

// Relative luminance plus 0.05, scaled up. A contrast is the ratio of two of these.
pub fn Color.brightness(self) -> i128 {
  claim 500 * full_light <= result <= 10_500 * full_light

  (red, green, blue) = (i128(lights[@red]), i128(lights[@green]), i128(lights[@blue]))
  2126 * red + 7152 * green + 722 * blue + 500 * i128(full_light)
}

// The ratio is kept as a fraction, so that it's never rounded.
pub data Contrast { lighter: i128, darker: i128 }

pub fn contrast(one: Color, other: Color) -> Contrast {
  (first, second) = (one.brightness(), other.brightness())
  Contrast { lighter: max(first, second), darker: min(first, second) }
}

pub fn Contrast.is_at_least(self, ratio: u8) -> Bool { @lighter >= i128(ratio) * @darker }

pub fn Contrast.exceeds(self, other: Contrast) -> Bool {
  @lighter * other.darker > other.lighter * @darker
}
