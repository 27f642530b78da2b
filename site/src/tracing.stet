// Following the thread with a pointer or the keys.
import ./paths { Point, along }
import ./thread { Throw, canyon_width }
import ./weavers { throws_a_round }

// The thread so far. Its throws are numbered from 0, and the last may be still in the air.
pub data Trail { throws: List<Throw>, last_share: F64 = 1.0 }

spec fn Trail.is_well_formed(self) -> Bool {
  0.0 <= @last_share <= 1.0 and every at, throw in @throws { throw.number == at }
}

// A place on the thread: a throw's number, and a share of the way along it. If a pointer has come
// up to a peg, `onward` is the throw on the other side of that.
pub data Spot { number: Int, share: F64, onward: Int? = none }

// How near the pointer has to be to take hold of the thread.
const grip = 16.0

// How near it has to come to a peg to go round it.
const peg_reach = 2.0 * grip

fn Trail.share_laid(self, number: Int) -> F64 {
  if number == @throws.size - 1 { @last_share } else { 1.0 }
}

pub fn Trail.has(self, spot: Spot) -> Bool {
  0 <= spot.number < @throws.size and 0.0 <= spot.share <= @share_laid(spot.number)
}

// The spot on one throw that's nearest to a point, and how far off it is.
fn Trail.nearest_on(self, throw: Throw, point: Point) -> (Spot, F64) {
  slope = throw.curve.slope(point.x)
  x = point.x + (point.y - throw.curve.depth(point.x)) * slope / (1.0 + slope * slope)
  across = x / F64(canyon_width)
  share = if throw.thrower.side == :west { across } else { 1.0 - across }
  spot = Spot { number: throw.number, share: share.clamp(0.0, @share_laid(throw.number)) }
  (spot, along(throw, spot.share).distance_to(point))
}

// The pointer keeps to the throw that it holds through any crossing. Having come up to a peg, it
// leaves by the other throw, even if the two lie together.
pub fn Trail.follow(self, point: Point, held: Spot?) -> Spot? {
  from = held else return @pick(point, none)
  spot = try @pick(point, from.number)
  beyond = @beyond_peg(spot)
  if spot.number != from.number or beyond is none {
    return @pick(point, from.onward else from.number)
  }

  Spot { ..spot, onward: if beyond == @beyond_peg(from) { from.onward } else { beyond } }
}

// If a spot is at a peg, this is the number of the other throw that's tied there, laid yet or not.
fn Trail.beyond_peg(self, spot: Spot) -> Int? {
  throw = @throws[spot.number]
  (end, step) = if spot.share < 0.5 { (0.0, -1) } else { (1.0, 1) }
  distance = along(throw, spot.share).distance_to(along(throw, end))
  if distance <= peg_reach { spot.number + step } else { none }
}

// Of the throws in grip, it takes the one that's wanted, or else one that's joined to that, or else
// the nearest.
fn Trail.pick(self, point: Point, wanted: Int?) -> Spot? {
  in_grip =
    @throws.map(throw => @nearest_on(throw, point)).filter(((_, distance)) => distance <= grip)
  best = try in_grip.min_by(((spot, distance)) => (strangeness(spot, wanted), distance))
  best.0
}

fn strangeness(spot: Spot, wanted: Int?) -> Int {
  number = wanted else return 0
  min((spot.number - number).abs(), 2)
}

// Moves by a share of a throw, forward or back, and stops at the thread's ends.
pub fn Trail.slide(self, from: Spot, shares: F64) -> Spot? {
  // The keys never lose a thread that's there.
  claim (result is none) == @throws.is_empty()
  claim if result is some(spot)
      and @is_well_formed()
      and from.share.is_finite()
      and shares.is_finite() {
    @has(spot)
  }

  last = try @throws.last()
  place = (F64(from.number) + from.share + shares).clamp(0.0, F64(last.number) + @last_share)
  number = place.floor().to_int_clamped(0, last.number)

  // The subtraction can come out a hair past the shuttle.
  Spot { number, share: (place - F64(number)).clamp(0.0, @share_laid(number)) }
}

// A whole round of throws about a spot, each with how much of it has been laid.
pub fn Trail.round_about(self, spot: Spot) -> List<(Throw, F64)> {
  // These are six throws in a row, or all that there are, and the one that's held is among them.
  claim result.size == min(@throws.size, throws_a_round)
  claim if @has(spot) {
    any start in 0..=spot.number {
      spot.number < start + result.size <= @throws.size
        and every at, lit in result { lit.0 == @throws[start + at] }
    }
  }

  first = max(min(spot.number - 2, @throws.size - throws_a_round), 0)
  round = @throws[first..min(first + throws_a_round, @throws.size)]
  round.map(throw => (throw, @share_laid(throw.number)))
}
