// Following the thread with a pointer or the keys.
import ./paths { Point, along }
import ./thread { Throw, canyon_width }
import ./weavers { throws_a_round }

// The thread so far. Its throws are numbered from 0, and the last may be still in the air.
pub data Trail { throws: List<Throw>, last_share: F64 = 1.0 }

// A place on the thread: a throw's number, and a share of the way along it.
pub data Spot { number: Int, share: F64 }

// How near the pointer has to be to take hold of the thread.
const grip = 16.0

fn Trail.share_laid(self, number: Int) -> F64 {
  if number == @throws.size - 1 { @last_share } else { 1.0 }
}

pub fn Trail.has(self, spot: Spot) -> Bool {
  0 <= spot.number < @throws.size and 0.0 <= spot.share <= @share_laid(spot.number)
}

// The spot on one throw that's nearest to a point, and how far off it is.
fn Trail.nearest_on(self, throw: Throw, point: Point) -> (Spot, F64) {
  slope = throw.curve.slope(point.x)
  x = point.x + (point.y - throw.curve.depth(point.x)) * slope / (1.0 + slope * slope)
  across = x / F64(canyon_width)
  share = if throw.thrower.side == :west { across } else { 1.0 - across }
  spot = Spot { number: throw.number, share: share.clamp(0.0, @share_laid(throw.number)) }
  (spot, along(throw, spot.share).distance_to(point))
}

// The pointer keeps to the throw that it holds through any crossing. When that slips away it
// prefers the throws that are joined to it, and so it goes round a peg.
pub fn Trail.follow(self, point: Point, held: Spot?) -> Spot? {
  in_grip =
    @throws.map(throw => @nearest_on(throw, point)).filter(((_, distance)) => distance <= grip)
  best = try in_grip.min_by(((spot, distance)) => (strangeness(spot, held), distance))
  best.0
}

fn strangeness(spot: Spot, held: Spot?) -> Int {
  from = held else return 0
  min((spot.number - from.number).abs(), 2)
}

// Moves by a share of a throw, forward or back, and stops at the thread's ends.
pub fn Trail.slide(self, from: Spot, shares: F64) -> Spot? {
  last = try @throws.last()
  place = (F64(from.number) + from.share + shares).clamp(0.0, F64(last.number) + @last_share)
  number = place.floor().to_int_clamped(0, last.number)
  Spot { number, share: place - F64(number) }
}

// A whole round of throws about a spot, each with how much of it has been laid.
pub fn Trail.round_about(self, spot: Spot) -> List<(Throw, F64)> {
  // These are six throws in a row, or all that there are, and the one that's held is among them.
  claim result.size == min(@throws.size, throws_a_round)
  claim if @has(spot) {
    any start in 0..=spot.number {
      spot.number < start + result.size <= @throws.size
        and every at, lit in result { lit.0 == @throws[start + at] }
    }
  }

  first = max(min(spot.number - 2, @throws.size - throws_a_round), 0)
  round = @throws[first..min(first + throws_a_round, @throws.size)]
  round.map(throw => (throw, @share_laid(throw.number)))
}
