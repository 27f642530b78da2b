// The steps behind thread.stet's claims.
part of thread

proof fn curves_repeat(design: Design, number: Int, repeats: Int, later: Int) {
  require -1_000_000 <= number <= 1_000_000, -1_000_000 <= later <= 1_000_000
  require later == number + repeats * throws_a_repeat(design)
  decreases repeats.abs()

  spec curve = throw_at(design, number).curve
  spec again = throw_at(design, later).curve
  spec distance = repeats * repeat_length(design.rounds)
  claim again.sag == curve.sag
  claim again.west == curve.west + distance and again.east == curve.east + distance

  if repeats > 0 {
    throws_repeat(design, number)
    curves_repeat(design, number + throws_a_repeat(design), repeats - 1, later)
  } else if repeats < 0 {
    throws_repeat(design, later)
    curves_repeat(design, number, repeats + 1, later + throws_a_repeat(design))
  }
}

proof fn catches_repeat(design: Design, number: Int) {
  require -2_000_000 <= number <= 2_000_000

  spec later = number + throws_a_repeat(design)
  claim design.route.thrower(later) == design.route.thrower(number)
  claim peg_before(design, later) == peg_before(design, number) + repeat_length(design.rounds)

  pegs_repeat(design, design.route.thrower(number), number.floor_div(6))
}

proof fn hangs_near_its_pegs(curve: Curve, top: Int, bottom: Int, x: Int) {
  require -1_000_000_000 <= top, bottom <= 1_000_000_000, 0 <= x <= canyon_width
  require top <= curve.west <= bottom, top <= curve.east <= bottom
  require -round_length <= curve.sag <= round_length
  claim (top - round_length) * fineness <= curve.fine_depth(x) <= (bottom + round_length) * fineness
}

fn depth_without_overflow(curve: Curve, x: Int) -> Int {
  require curve.west.abs() <= 100_000_000, curve.east.abs() <= 100_000_000
  require curve.sag.abs() <= round_length, 0 <= x <= canyon_width
  claim never panics

  curve.fine_depth(x)
}
