// Which dye goes where.
//
// There are six vats in a ring, and stepping down over any throw takes you to the next. So finished
// spaces with one throw between them differ, and each keeps its color while a slider reshapes it.
import ./design { Design }
import ./stroll { repeat_length }
import ./thread {
  Curve, canyon_width, depth_of, depths_repeat, fineness, keeps_near_its_round, throw_at, throws,
  throws_a_repeat,
}

part lemmas/dye

pub type Vat = Int where 0 <= it < 6

// One repeat's curves stand for those of the endless cloth, thrown yet or not.
pub type DyePlan { curves: List<Curve>, pub readonly fine_length: Int }
  claim @fine_length > 0 and @curves.size % 6 == 0

pub fn DyePlan.new(design: Design) -> DyePlan {
  claim result.fine_length == repeat_length(design.rounds) * fineness
  claim result.curves.size == throws_a_repeat(design)
  claim every at, curve in result.curves { curve == throw_at(design, at).curve }

  curves = throws(design, 0, throws_a_repeat(design)).map(throw => throw.curve)
  DyePlan { curves, fine_length: repeat_length(design.rounds) * fineness }
}

// Counts the copies of each curve that lie between the first repeat and the point.
pub fn DyePlan.vat_at(self, x: Int, fine_depth: Int) -> Vat {
  depths = @depths_at(x)
  depths.sum(depth => (fine_depth - depth).floor_div(@fine_length)).floor_mod(6)
}

fn DyePlan.depths_at(self, x: Int) -> List<Int> { @curves.map(curve => curve.fine_depth(x)) }

// Every point has the same dye as the point one repeat below it.
pub proof fn dyes_repeat(plan: DyePlan, x: Int, here: Int, below: Int) {
  require below == here + plan.fine_length
  claim plan.vat_at(x, below) == plan.vat_at(x, here)

  one_more_of_each(plan.depths_at(x), here, below, plan.fine_length)
}

// Whether a throw passes between two depths in a column.
spec fn parts(design: Design, number: Int, x: Int, upper: Int, lower: Int) -> Bool {
  upper < depth_of(design, number, x) <= lower
}

// This is some 25,000 throws from the first.
const far = 1_000_000 * fineness

// Down a column, the dye changes only at the thread, and over one throw it always does.
pub proof fn dye_changes_at_the_thread(
  design: Design,
  x: Int,
  upper: Int,
  lower: Int,
  number: Int,
) {
  require 0 <= x <= canyon_width, -far <= upper <= lower <= far, -1_000_000 <= number <= 1_000_000
  require every other in -1_000_000..=1_000_000 {
    other == number or not parts(design, other, x, upper, lower)
  }

  spec plan = DyePlan(design)
  spec step = if parts(design, number, x, upper, lower) { 1 } else { 0 }
  claim plan.vat_at(x, lower) == (plan.vat_at(x, upper) + step) % 6

  spec depths = plan.depths_at(x)
  spec turn = number.floor_mod(throws_a_repeat(design))
  prove every at in 0..depths.size {
    copies_between(depths[at], upper, lower, plan.fine_length) == if at == turn { step } else { 0 }
  } by {
    copies_are_throws(design, at, x, upper, lower, number)
  }

  vat_moves_on(plan, x, upper, lower, turn, step)
}

proof fn vat_moves_on(plan: DyePlan, x: Int, upper: Int, lower: Int, turn: Int, step: Int) {
  require 0 <= turn < plan.curves.size, 0 <= step <= 1
  require every at, depth in plan.depths_at(x) {
    copies_between(depth, upper, lower, plan.fine_length) == if at == turn { step } else { 0 }
  }

  claim plan.vat_at(x, lower) == (plan.vat_at(x, upper) + step) % 6

  only_one_counts(plan.depths_at(x), upper, lower, plan.fine_length, turn, step)
}
