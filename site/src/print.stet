// How a space is printed. The page and the exported file both draw these marks, so they agree.
import ./crackle { crackle }
import ./dye { DyePlan, Vat }
import ./fillings { Fillings }
import ./inks { inks_on }
import ./marks { Mark, keeps_to }
import ./palettes { Palette }
import ./paths { Point, outline }
import ./spaces { Space, closed_spaces }
import ./thread { Throw }

// The dye lands a little out of register, and a sliver of the one under it shows.
const slip = Point { x: 2.0, y: 5.0 }

pub data Patch { space: Space, vat: Vat }

// A space's dye slips over its neighbors, so the order of painting shows. It's in order of this,
// which goes from west to east and then down the gorge, and takes no notice of where repeats join.
pub fn layer(space: Space) -> (Int, Int) { (space.east(), space.fine_span(space.east()).0) }

pub fn patches(throws: [Throw], plan: DyePlan) -> List<Patch> {
  // Every closed space is dyed, with the dye of the point at its heart.
  claim is_permutation(result.map(patch => patch.space), closed_spaces(throws))
  claim every patch in result {
    patch.vat == plan.vat_at(patch.space.heart().0, patch.space.heart().1)
  }

  layered = closed_spaces(throws).sorted_by(layer)
  dyed = layered.map(space => {
    (x, depth) = space.heart()
    Patch { space, vat: plan.vat_at(x, depth) }
  })

  prove dyed.map(patch => patch.space) == layered
  dyed
}

// No two spaces begin in the same column under the same throw.
pub fn Patch.id(self) -> (Int, Int) { (@space.top[0].throw.number, @space.west()) }

// A patch's marks are measured from this depth, so that rounding can't make one repeat's differ
// from the next's.
pub fn Patch.origin(self) -> Int { @space.top[0].throw.curve.west }

pub fn Patch.marks(self, palette: Palette, fillings: Fillings) -> List<Mark> {
  // No mark has a color but the dyes in use, the ink and cotton.
  claim every mark in result { keeps_to(mark, palette) }

  space = @space.raised(@origin())
  inks = inks_on(palette, @vat)
  dyed: List<Mark> = [
    Mark { path: outline(space), fill: inks.accent },
    Mark { path: outline(space, slip), fill: palette.color(@vat) },
  ]

  waxwork = fillings.in_shape(space.shape()).marks(space, inks)
  cracks = Mark { path: crackle(space), stroke: inks.fine, width: 0.45 }
  (dyed + waxwork + [cracks]).filter(mark => not mark.path.is_empty())
}
