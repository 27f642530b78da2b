// How a space is printed. The page and the exported file both draw these marks, so they agree.
import ./dye { DyePlan, Vat }
import ./palettes { Palette }
import ./paths { outline }
import ./spaces { Space, closed_spaces }
import ./thread { Throw }
import ./marks { Mark }

pub data Patch { space: Space, vat: Vat }

pub fn patches(throws: [Throw], plan: DyePlan) -> List<Patch> {
  closed_spaces(throws).map(space => {
    (x, depth) = space.heart()
    Patch { space, vat: plan.vat_at(x, depth) }
  })
}

// No two spaces begin in the same column under the same throw.
pub fn Patch.id(self) -> (Int, Int) { (@space.top[0].throw.number, @space.west()) }

pub fn Patch.marks(self, palette: Palette) -> List<Mark> {
  [Mark { path: outline(@space), fill: palette.color(@vat) }]
}
