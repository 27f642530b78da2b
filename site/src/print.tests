import ./design { Design }
import ./patterns { first_design }
import ./thread { throws, throws_a_repeat }

fn printed(design: Design, first: Int) -> List<List<Mark>> {
  patches(throws(design, first, 8), DyePlan(design)).map(patch => patch.marks(design.palette))
}

test "a later repeat is printed the same, to the last dot and crack" (design: Design, repeats: u8) {
  expect printed(design, repeats * throws_a_repeat(design)) == printed(design, 0)
}

test "no space is so thin that its marks go wrong" (design: Design) {
  for marks in printed(design, 0) {
    expect marks.all(mark => mark.path.starts_with("M") and not mark.path.lower_ascii().has('n'))
  }
}

test "a roomy space has an undercoat, slipped dye, a filling and crackle" {
  found = patches(throws(first_design, 0, 6), DyePlan(first_design))
  patch = found.max_by(it => it.space.width()) else panic("nothing was closed")
  marks = patch.marks(:market)
  expect marks[0].fill == Palette.market.accent(patch.vat)
  expect marks[1].fill == Palette.market.color(patch.vat)
  expect marks[1].path != marks[0].path
  expect marks.size >= 4 and marks[marks.size - 1].width < 1.0
}

test "each patch has an id of its own" (design: Design) {
  found = patches(throws(design, 0, 18), DyePlan(design))
  expect Set.of(found.map(patch => patch.id())).size == found.size
}
