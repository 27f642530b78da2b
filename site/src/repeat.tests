import ./design { Habit }
import ./helpers { harmattan }
import ./palettes { Palette }
import ./patterns { first_design, surprise }
import ./plain_dye { rounds_a_tile }

test "more throws on either side would change nothing in a repeat or a tile" (design: Design) {
  all = patches(throws(design, -72, 288), DyePlan(design))
  expect one_repeat(design) == all.filter(patch => 0 <= patch.id().0 < design.rounds * 6)
  expect one_tile(design) == all.filter(patch => 0 <= patch.id().0 < rounds_a_tile(design) * 6)
}

test "a tile's spaces keep within its extent and its copies, at the most extreme settings" {
  far = Habit { stroll: 20, slack: 24, lobs: each(false, true) }
  near = Habit { stroll: each(10, 20), slack: 24, lobs: each(false, true) }
  habits = each([far, near, near, far, near, far], [near, near, near, far, far, near])
  design = Design { habits, rounds: each(2, 4), palette: harmattan(each(5, 6)) }
  (top, bottom) = extent(design, repeats_a_tile(design))
  (length, drawn) = (rounds_a_tile(design) * 240, shifts(design))
  for patch in one_tile(design) {
    for x in patch.space.west()..=patch.space.east() {
      (upper, lower) = patch.space.fine_span(x)
      expect top * fineness < upper < lower < bottom * fineness
      expect drawn.has(-lower.floor_div(length * fineness) * length)
    }
  }
}

test "a tile has every copy of a space that reaches it" (seed: u16, palette: Palette) {
  design = surprise(seed, Design { ..first_design, palette })
  (length, drawn) = (rounds_a_tile(design) * 240, shifts(design))
  for patch in one_tile(design) {
    (top, bottom) = patch.space.fine_span(patch.space.heart().0)
    for depth in [top, bottom] {
      expect drawn.has(-depth.floor_div(length * fineness) * length)
    }
  }
}
