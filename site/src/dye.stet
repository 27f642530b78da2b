// Which dye goes where.
//
// The vats that are in use stand in a ring, and stepping down over any throw takes you to the next.
// So finished spaces with one throw between them differ, and each keeps its color while a slider
// reshapes it.
import ./design { Design }
import ./stroll { repeat_length }
import ./thread {
  Curve, canyon_width, depth_of, depths_repeat, fineness, keeps_near_its_round, throw_at, throws,
  throws_a_repeat,
}

part lemmas/dye

pub type Vat = Int where 0 <= it < 6

pub type RingSize = Int where 2 <= it <= 6

// A repeat's throws may stop partway round the ring. Then the next repeat has the same shapes in
// other colors, and a tile has to go on until they come round.
pub fn repeats_a_tile(design: Design) -> Int {
  spec ring = design.palette.in_use
  claim 1 <= result <= 5 and result * throws_a_repeat(design) % ring == 0
  claim every fewer in 1..result { fewer * throws_a_repeat(design) % ring != 0 }

  match (design.palette.in_use, design.rounds) {
    (5, _) => 5
    (4, 3) => 2
    else => 1
  }
}

pub fn tile_length(design: Design) -> Int { repeats_a_tile(design) * repeat_length(design.rounds) }

// One repeat's curves stand for those of the endless cloth, thrown yet or not.
pub type DyePlan { curves: List<Curve>, pub readonly fine_length: Int, ring: RingSize }
  claim @fine_length > 0

pub fn DyePlan.new(design: Design) -> DyePlan {
  claim result.fine_length == repeat_length(design.rounds) * fineness
  claim result.curves.size == throws_a_repeat(design) and result.ring == design.palette.in_use
  claim every at, curve in result.curves { curve == throw_at(design, at).curve }

  curves = throws(design, 0, throws_a_repeat(design)).map(throw => throw.curve)
  DyePlan {
    curves,
    fine_length: repeat_length(design.rounds) * fineness,
    ring: design.palette.in_use,
  }
}

// Counts the copies of each curve that lie above the point, from the first repeat's on. Those
// before it count backward.
pub fn DyePlan.vat_at(self, x: Int, fine_depth: Int) -> Vat {
  depths = @depths_at(x)
  later_copies = depths.sum(depth => (fine_depth - depth).floor_div(@fine_length))
  (depths.size + later_copies).floor_mod(@ring)
}

fn DyePlan.depths_at(self, x: Int) -> List<Int> { @curves.map(curve => curve.fine_depth(x)) }

// Every point has the same dye as the point one tile below it.
pub proof fn dyes_repeat(design: Design, x: Int, here: Int, below: Int) {
  require below == here + tile_length(design) * fineness

  spec plan = DyePlan(design)
  claim plan.vat_at(x, below) == plan.vat_at(x, here)

  vats_come_round(plan, x, here, below, repeats_a_tile(design))
}

proof fn vats_come_round(plan: DyePlan, x: Int, here: Int, below: Int, repeats: Int) {
  require repeats >= 0, below == here + repeats * plan.fine_length
  require repeats * plan.curves.size % plan.ring == 0
  claim plan.vat_at(x, below) == plan.vat_at(x, here)

  spec depths = plan.depths_at(x)
  spec count = depths.size + depths.sum(depth => (here - depth).floor_div(plan.fine_length))
  more_of_each(depths, here, below, plan.fine_length, repeats)
  steps_round(count, repeats * depths.size, plan.ring)
}

// Whether a throw passes between two depths in a column.
spec fn parts(design: Design, number: Int, x: Int, upper: Int, lower: Int) -> Bool {
  upper < depth_of(design, number, x) <= lower
}

// This is some 25,000 throws from the first.
const far = 1_000_000 * fineness

// Down a column, the dye changes only at the thread, and over one throw it always does.
pub proof fn dye_changes_at_the_thread(
  design: Design,
  x: Int,
  upper: Int,
  lower: Int,
  number: Int,
) {
  require 0 <= x <= canyon_width, -far <= upper <= lower <= far, -1_000_000 <= number <= 1_000_000
  require every other in -1_000_000..=1_000_000 {
    other == number or not parts(design, other, x, upper, lower)
  }

  spec plan = DyePlan(design)
  spec step = if parts(design, number, x, upper, lower) { 1 } else { 0 }
  claim plan.vat_at(x, lower) == (plan.vat_at(x, upper) + step) % design.palette.in_use

  spec depths = plan.depths_at(x)
  spec turn = number.floor_mod(throws_a_repeat(design))
  prove every at in 0..depths.size {
    copies_between(depths[at], upper, lower, plan.fine_length) == if at == turn { step } else { 0 }
  } by {
    copies_are_throws(design, at, x, upper, lower, number)
  }

  vat_moves_on(plan, x, upper, lower, turn, step)
}

proof fn vat_moves_on(plan: DyePlan, x: Int, upper: Int, lower: Int, turn: Int, step: Int) {
  require 0 <= turn < plan.curves.size, 0 <= step <= 1
  require every at, depth in plan.depths_at(x) {
    copies_between(depth, upper, lower, plan.fine_length) == if at == turn { step } else { 0 }
  }

  claim plan.vat_at(x, lower) == (plan.vat_at(x, upper) + step) % plan.ring

  spec depths = plan.depths_at(x)
  spec count = depths.size + depths.sum(depth => (upper - depth).floor_div(plan.fine_length))
  only_one_counts(depths, upper, lower, plan.fine_length, turn, step)
  steps_round(count, step, plan.ring)
}
