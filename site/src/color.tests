import ./plain_color { plain_contrast }

test "six hex digits are read in either case, with or without #" {
  expect Color.parse(each("7FD6C2", "#7fd6c2", "#7Fd6C2", "7fd6c2"))?.hex() == "#7fd6c2"
}

test "nothing else is a color" {
  text =
    each("", "#", "#abc", "teal", "7fd6", "7fd6c2f", "7fd6c2ff", "##7fd6c2", "+7fd6c", "7fd6cg")
  expect Color.parse(text) is none
}

test "a color comes back from its digits" (color: Color) {
  expect Color.parse(color.digits()) == color and Color.parse(color.hex()) == color
}

fn ratio(one: Color, other: Color) -> F64 {
  F64(contrast(one, other).lighter) / F64(contrast(one, other).darker)
}

test "contrast is WCAG's, to eleven places" (one: Color, other: Color) {
  expect (ratio(one, other) - plain_contrast(one, other)).abs() < 1e-11
}

test "some known contrasts" {
  (one, other, known) = each(
    (rgb(0x000000), rgb(0xffffff), "21.00"),
    (rgb(0x0b5d3b), rgb(0x222a80), "1.54"),
    (rgb(0x0b5d3b), rgb(0xfbf0d9), "7.02"),
    (rgb(0x0b5d3b), rgb(0x100f35), "2.31"),
    (rgb(0x424242), rgb(0xfbf0d9), "8.89"),
    (rgb(0x414141), rgb(0xfbf0d9), "9.03"),
  )
  expect ratio(one, other).to_fixed(2) == known
}
