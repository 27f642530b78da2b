// Which dye goes where.
//
// There are six vats in a ring, and stepping down over any throw takes you to the next. So spaces
// that share a side differ, and a space keeps its color while a slider reshapes it.
import ./design { Design }
import ./stroll { repeat_length }
import ./thread { Curve, fineness, throws, throws_a_repeat }

pub type Vat = Int where 0 <= it < 6

// One repeat's curves stand for those of the endless cloth, thrown yet or not.
pub type DyePlan { curves: List<Curve>, pub readonly fine_length: Int }
  claim @fine_length > 0 and @curves.size % 6 == 0

pub fn DyePlan.new(design: Design) -> DyePlan {
  claim result.fine_length == repeat_length(design.rounds) * fineness

  curves = throws(design, 0, throws_a_repeat(design)).map(throw => throw.curve)
  DyePlan { curves, fine_length: repeat_length(design.rounds) * fineness }
}

// Counts the copies of each curve that lie between the first repeat and the point.
pub fn DyePlan.vat_at(self, x: Int, fine_depth: Int) -> Vat {
  depths = @depths_at(x)
  depths.sum(depth => (fine_depth - depth).floor_div(@fine_length)).floor_mod(6)
}

fn DyePlan.depths_at(self, x: Int) -> List<Int> { @curves.map(curve => curve.fine_depth(x)) }

// Every point has the same dye as the point one repeat below it.
pub proof fn dyes_repeat(plan: DyePlan, x: Int, here: Int, below: Int) {
  require below == here + plan.fine_length
  claim plan.vat_at(x, below) == plan.vat_at(x, here)

  one_more_of_each(plan.depths_at(x), here, below, plan.fine_length)
}

proof fn one_more_of_each(depths: [Int], here: Int, below: Int, length: Int) {
  require length > 0, below == here + length
  claim depths.sum(depth => (below - depth).floor_div(length))
    == depths.sum(depth => (here - depth).floor_div(length)) + depths.size

  first = depths.first() else return
  prove (below - first).floor_div(length) == (here - first).floor_div(length) + 1
  one_more_of_each(depths[1..], here, below, length)
}
