// The steps behind dye.stet's claims.
part of dye

proof fn more_of_each(depths: [Int], here: Int, below: Int, length: Int, repeats: Int) {
  require length > 0, below == here + repeats * length
  claim depths.sum(depth => (below - depth).floor_div(length))
    == depths.sum(depth => (here - depth).floor_div(length)) + repeats * depths.size

  first = depths.first() else return
  prove (below - first).floor_div(length) == (here - first).floor_div(length) + repeats
  more_of_each(depths[1..], here, below, length, repeats)
}

proof fn steps_round(count: Int, steps: Int, ring: RingSize) {
  require steps >= 0
  claim (count + steps).floor_mod(ring) == (count.floor_mod(ring) + steps) % ring
  claim if steps % ring == 0 { (count + steps).floor_mod(ring) == count.floor_mod(ring) }
}

// How many copies of a curve pass between two depths, if they're `length` apart.
spec fn copies_between(depth: Int, upper: Int, lower: Int, length: Int) -> Int {
  (lower - depth).floor_div(length) - (upper - depth).floor_div(length)
}

// The copies of one curve in the plan are just the throws a whole number of repeats from it.
proof fn copies_are_throws(design: Design, at: Int, x: Int, upper: Int, lower: Int, number: Int) {
  require 0 <= at < throws_a_repeat(design)
  require 0 <= x <= canyon_width, -far <= upper <= lower <= far, -1_000_000 <= number <= 1_000_000
  require every other in -1_000_000..=1_000_000 {
    other == number or not parts(design, other, x, upper, lower)
  }

  spec count = throws_a_repeat(design)
  spec length = repeat_length(design.rounds) * fineness
  spec depth = throw_at(design, at).curve.fine_depth(x)
  spec is_crossed = at == number.floor_mod(count) and parts(design, number, x, upper, lower)
  claim copies_between(depth, upper, lower, length) == if is_crossed { 1 } else { 0 }

  // The copies between the two depths are those from `first` to `last` repeats away.
  spec first = (upper - depth).floor_div(length) + 1
  spec last = (lower - depth).floor_div(length)

  // Both are near enough to be among the throws that the `require` covers.
  keeps_near_its_round(design, at, x)
  few_repeats(upper - depth, length)
  few_repeats(lower - depth, length)
  depths_repeat(design, at, first, at + first * count, x)
  depths_repeat(design, at, last, at + last * count, x)
  copy_is_between(depth, upper, lower, length, first)
  copy_is_between(depth, upper, lower, length, last)
  if first <= last {
    // Each is a throw that parts the two depths, so each is the one that's allowed to.
    prove parts(design, at + first * count, x, upper, lower)
    prove parts(design, at + last * count, x, upper, lower)
    prove at + first * count == number and at + last * count == number
    prove first == last and at == number.floor_mod(count)
  } else if at == number.floor_mod(count) {
    depths_repeat(design, at, number.floor_div(count), number, x)
    copy_is_between(depth, upper, lower, length, number.floor_div(count))

    // With no copy between them, this one can't be.
    prove not parts(design, number, x, upper, lower)
  }
}

proof fn copy_is_between(depth: Int, upper: Int, lower: Int, length: Int, repeats: Int) {
  require length > 0
  claim (upper < depth + repeats * length) == ((upper - depth).floor_div(length) < repeats)
  claim (depth + repeats * length <= lower) == (repeats <= (lower - depth).floor_div(length))
}

proof fn few_repeats(distance: Int, length: Int) {
  require -2 * far <= distance <= 2 * far, length >= 400 * fineness
  claim -5000 <= distance.floor_div(length) <= 5000
}

proof fn only_one_counts(depths: [Int], upper: Int, lower: Int, length: Int, turn: Int, step: Int) {
  require length > 0
  require every at, depth in depths {
    copies_between(depth, upper, lower, length) == if at == turn { step } else { 0 }
  }

  claim depths.sum(depth => (lower - depth).floor_div(length))
    == depths.sum(depth => (upper - depth).floor_div(length))
      + if 0 <= turn < depths.size { step } else { 0 }

  if not depths.is_empty() {
    only_one_counts(depths[1..], upper, lower, length, turn - 1, step)
  }
}
