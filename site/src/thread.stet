// The thread, as a chain of throws. It's all in whole numbers, so two throws meet exactly, and
// each repeat is an exact copy of the last on every machine.
import ./design { Design }
import ./stroll { party_keeps_together, peg, pegs_repeat, repeat_length, round_length }
import ./weavers { Weaver, throws_a_round }

part lemmas/thread

// The west rim is at x = 0, and the east rim at x = canyon_width.
pub const canyon_width = 720

const hand = 10

// Depths along a curve are counted in these parts of a unit, which makes them whole numbers.
pub const fineness = canyon_width * canyon_width

// A parabola from a peg on one rim to a peg on the other. It arches if its sag is negative.
pub data Curve { west: Int, east: Int, sag: Int }

// A fine depth as claims work it out, with no limit on a number's size.
pub spec fn exact_depth(curve: Curve, x: Int) -> Int {
  opaque

  (curve.west * (canyon_width - x) + curve.east * x) * canyon_width
    + 4 * curve.sag * x * (canyon_width - x)
}

pub fn Curve.fine_depth(self, x: Int) -> Int {
  claim result == exact_depth(self, x)
  claim if x == 0 { result == @west * fineness }
  claim if x == canyon_width { result == @east * fineness }
  claim if 2 * x == canyon_width { 2 * result == (@west + @east + 2 * @sag) * fineness }

  rest = canyon_width - x
  (@west * rest + @east * x) * canyon_width + 4 * @sag * x * rest
}

// The same curve, for drawing.
pub fn Curve.depth(self, x: F64) -> F64 {
  across = x / F64(canyon_width)
  F64(@west) + F64(@east - @west) * across + 4.0 * F64(@sag) * across * (1.0 - across)
}

pub fn Curve.slope(self, x: F64) -> F64 { @depth(x + 0.5) - @depth(x - 0.5) }

pub data Throw { key number: Int, thrower: Weaver, catcher: Weaver, curve: Curve }

pub fn Throw.start(self) -> (Int, Int) {
  if @thrower.side == :west { (0, @curve.west) } else { (canyon_width, @curve.east) }
}

pub fn Throw.end(self) -> (Int, Int) {
  if @thrower.side == :west { (canyon_width, @curve.east) } else { (0, @curve.west) }
}

pub fn throws_a_repeat(design: Design) -> Int { design.rounds * throws_a_round }

fn peg_before(design: Design, number: Int) -> Int {
  peg(design, design.route.thrower(number), number.floor_div(throws_a_round))
}

pub fn throw_at(design: Design, number: Int) -> Throw {
  // It goes where the route says, with the slack that its thrower likes.
  claim result.number == number and result.catcher == design.route.catcher(result.thrower)
  claim result.curve.sag.abs() == design.habit(result.thrower).slack * hand
  claim result.curve.sag == 0 or (result.curve.sag < 0) == design.habit(result.thrower).lobs

  // It leaves its thrower's own peg, and lands on its catcher's.
  claim result.start().1 == peg(design, result.thrower, number.floor_div(throws_a_round))
  claim result.end().1 == peg(design, result.catcher, (number + 1).floor_div(throws_a_round))

  thrower = design.route.thrower(number)
  habit = design.habit(thrower)
  sag = if habit.lobs { -habit.slack * hand } else { habit.slack * hand }
  (from, to) = (peg_before(design, number), peg_before(design, number + 1))
  (west, east) = if thrower.side == :west { (from, to) } else { (to, from) }
  Throw {
    number,
    thrower,
    catcher: design.route.thrower(number + 1),
    curve: Curve { west, east, sag },
  }
}

pub fn throws(design: Design, first: Int, count: Size) -> List<Throw> {
  claim result.size == count
  claim every at in 0..count { result[at] == throw_at(design, first + at) }

  // The thread is unbroken: each throw leaves the hands, and the spot, where the last one landed.
  claim every at in 1..count {
    result[at].thrower == result[at - 1].catcher and result[at].start() == result[at - 1].end()
  }

  List.filled_by(count, at => throw_at(design, first + at))
}

// Any six throws in a row leave all six pairs of hands.
pub proof fn nobody_is_left_out(design: Design, first: Int, weaver: Weaver) {
  require -1_000_000 <= first <= 1_000_000
  claim any number in first..first + 6 { throw_at(design, number).thrower == weaver }

  turn = design.route.turns.find(weaver) else return
  prove throw_at(design, first + (turn - first).floor_mod(6)).thrower == weaver
}

// One repeat later, the same weaver lays the same curve, one repeat further down.
pub proof fn throws_repeat(design: Design, number: Int) {
  require -1_000_000 <= number <= 1_000_000

  spec throw = throw_at(design, number)
  spec again = throw_at(design, number + throws_a_repeat(design))
  claim again.thrower == throw.thrower and again.curve.sag == throw.curve.sag
  claim again.curve.west == throw.curve.west + repeat_length(design.rounds)
  claim again.curve.east == throw.curve.east + repeat_length(design.rounds)

  catches_repeat(design, number)
  catches_repeat(design, number + 1)  // This is the other end of the throw.
}

// So it does after any number of repeats, in every column.
pub proof fn depths_repeat(design: Design, number: Int, repeats: Int, later: Int, x: Int) {
  require -1_000_000 <= number <= 1_000_000, -1_000_000 <= later <= 1_000_000
  require later == number + repeats * throws_a_repeat(design), 0 <= x <= canyon_width
  claim throw_at(design, later).curve.fine_depth(x)
    == throw_at(design, number).curve.fine_depth(x)
      + repeats * repeat_length(design.rounds) * fineness

  curves_repeat(design, number, repeats, later)
}

pub proof fn keeps_near_its_round(design: Design, number: Int, x: Int) {
  require -1_000_000 <= number <= 1_000_000, 0 <= x <= canyon_width

  spec round = number.floor_div(throws_a_round)
  claim throw_at(design, number).curve.fine_depth(x) >= (round - 1) * round_length * fineness
  claim throw_at(design, number).curve.fine_depth(x) <= (round + 6) * round_length * fineness

  party_keeps_together(design, design.route.thrower(number), round)

  // The catcher may be in the next round already.
  party_keeps_together(
    design,
    design.route.thrower(number + 1),
    (number + 1).floor_div(throws_a_round),
  )
  hangs_near_its_pegs(
    throw_at(design, number).curve,
    round * round_length,
    (round + 5) * round_length,
    x,
  )
}

// For claims to call. It shows that laying a throw and measuring it can't panic.
pub fn depth_of(design: Design, number: Int, x: Int) -> Int {
  require -1_000_000 <= number <= 1_000_000, 0 <= x <= canyon_width
  claim never panics
  claim terminates

  proof party_keeps_together(design, design.route.thrower(number), number.floor_div(6))
  proof party_keeps_together(design, design.route.thrower(number + 1), (number + 1).floor_div(6))
  depth_without_overflow(throw_at(design, number).curve, x)
}
