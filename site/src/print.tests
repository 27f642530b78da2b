import ./design { Design }
import ./helpers { written }
import ./patterns { first_design }
import ./plain_dye { counted_vat, rounds_a_tile }
import ./repeat { one_repeat, one_tile }
import ./thread { throws }

fn printed(design: Design, first: Int) -> List<List<Mark>> {
  patches(throws(design, first, 8), DyePlan(design))
    .map(patch => patch.marks(design.palette, design.fillings))
}

test "a later tile is printed the same, to the last dot and crack" (design: Design, tiles: u8) {
  expect printed(design, tiles * rounds_a_tile(design) * 6) == printed(design, 0)
}

test "no space is so thin that its marks go wrong" (design: Design) {
  for marks in printed(design, 0) {
    expect marks.all(mark => mark.path.starts_with("M") and not mark.path.lower_ascii().has('n'))
  }
}

test "a roomy space has an undercoat, slipped dye, a filling and crackle" {
  found = patches(throws(first_design, 0, 6), DyePlan(first_design))
  patch = found.max_by(it => it.space.width()) else panic("nothing was closed")
  marks = patch.marks(first_design.palette, Fillings {})
  expect marks[0].fill == first_design.palette.color((patch.vat + 3) % 6)
  expect marks[1].fill == first_design.palette.color(patch.vat)
  expect marks[1].path != marks[0].path
  expect marks.size >= 4 and marks[marks.size - 1].width < 1.0
}

test "each patch has an id of its own" (design: Design) {
  found = patches(throws(design, 0, 18), DyePlan(design))
  expect Set.of(found.map(patch => patch.id())).size == found.size
}

test "a finished space has the vat that counting the throws above it gives" (design: Design) {
  for patch in one_tile(design) {
    for tip in [patch.space.west(), patch.space.east()] {
      (top, bottom) = patch.space.fine_span(tip)
      expect patch.vat == counted_vat(design, tip, top)
      expect patch.vat == counted_vat(design, tip, bottom - 1)
    }
  }
}

test "an unfinished space already has the vat that its middle will keep" (
  design: Design,
  count: u8,
) {
  for patch in patches(throws(design, 0, 12 - count % 12), DyePlan(design)) {
    x = (patch.space.west() + patch.space.east()) / 2
    (top, bottom) = patch.space.fine_span(x)
    expect patch.vat == counted_vat(design, x, top + (bottom - top) / 2)
  }
}

test "finished spaces with one thread between them are different colors" (design: Design) {
  (found, laid) = (one_tile(design), throws(design, -48, 228))
  for upper in found {
    x = (upper.space.west() + upper.space.east()) / 2
    border = upper.space.fine_span(x).1
    if laid.count(throw => throw.curve.fine_depth(x) == border) > 1 { continue }
    for lower in found {
      if lower.space.west() <= x <= lower.space.east() and lower.space.fine_span(x).0 == border {
        expect design.palette.color(lower.vat) != design.palette.color(upper.vat)
      }
    }
  }
}

test "the first cloth is printed in indigo, ochre and hot pink" {
  dyes = one_repeat(first_design)
    .map(patch => written(patch.marks(first_design.palette, Fillings {})[1].fill))
  for dye in ["#222a80", "#e9a114", "#f2247f"] { expect dyes.has(dye) }
}
