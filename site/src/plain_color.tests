// WCAG 2's formulas, as they're published.
import ./color { Color }

pub fn plain_luminance(color: Color) -> F64 {
  linear = [color.red, color.green, color.blue].map(channel => {
    share = F64(channel) / 255.0
    if share <= 0.04045 { share / 12.92 } else { ((share + 0.055) / 1.055).pow(2.4) }
  })

  0.2126 * linear[0] + 0.7152 * linear[1] + 0.0722 * linear[2]
}

pub fn plain_contrast(one: Color, other: Color) -> F64 {
  (first, second) = (plain_luminance(one), plain_luminance(other))
  (max(first, second) + 0.05) / (min(first, second) + 0.05)
}
