import ./palettes { Palette }
import ./spaces { closed_spaces }

test "stepping over a throw goes to the next vat" (design: Design, number: u8, x: u8) {
  plan = DyePlan(design)
  laid = throws(design, -48, 120)
  depth = laid[48 + number % 24].curve.fine_depth(x)
  crossed = laid.count(throw => throw.curve.fine_depth(x) == depth)
  expect plan.vat_at(x, depth) == (plan.vat_at(x, depth - 1) + crossed) % design.palette.in_use
}

test "a finished space is in one vat from tip to tip" (design: Design) {
  plan = DyePlan(design)
  for space in closed_spaces(throws(design, -48, 102)) {
    (x, depth) = space.heart()
    if not (0 <= depth < 240 * fineness) { continue }
    for tip in [space.west(), space.east()] {
      expect plan.vat_at(tip, space.fine_span(tip).0) == plan.vat_at(x, depth)
    }
  }
}

test "neighboring vats differ in every palette" (palette: Palette) {
  for vat in 0..palette.in_use {
    expect palette.color(vat) != palette.color((vat + 1) % palette.in_use)
  }
}
