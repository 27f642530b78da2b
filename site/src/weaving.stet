// The weaving as time passes. All that moves is a function of one number, so lingering, skipping
// and going back can only ever arrive at the same picture.
import ./print { Patch }
import ./spaces { Space }
import ./thread { Throw, canyon_width }

// Twelve rounds fill the gorge, which is a whole number of repeats of any length.
pub const throws_in_gorge = 72

// The shuttle flies for the first part of a throw, and the rest lets the last dye finish blooming.
pub const ticks_a_throw = 10_000
const flight_ticks = 6000
const bloom_ticks = ticks_a_throw - flight_ticks

pub const last_tick = throws_in_gorge * ticks_a_throw

pub type Tick = Int where 0 <= it <= last_tick

pub fn throws_done(tick: Tick) -> Size { tick / ticks_a_throw }

// The share of the way that the shuttle has flown in the throw at hand.
pub fn flown(tick: Tick) -> F64 { min(F64(tick % ticks_a_throw) / F64(flight_ticks), 1.0) }

// A space that the throw at hand will close, this many ticks into it.
pub data Bloom { patch: Patch, closes_at: Int }

// `patches` are those that there will be once the throw has landed, and `dyed` those before it.
pub fn blooms(patches: [Patch], dyed: [Patch], throw: Throw) -> List<Bloom> {
  // No dye appears without blooming, and none blooms twice.
  claim every patch in patches { dyed.has(patch) or result.any(bloom => bloom.patch == patch) }
  claim every bloom in result { patches.has(bloom.patch) and not dyed.has(bloom.patch) }

  fresh = patches.filter(patch => not dyed.has(patch))
  fresh.map(patch => Bloom { patch, closes_at: closing_tick(patch.space, throw) })
}

// A space closes as the shuttle leaves the last of its edges. A throw that nips off a tip between
// two columns is none of them, and then the dye waits until the shuttle is past the whole space.
fn closing_tick(space: Space, throw: Throw) -> Int {
  edges = space.top + space.bottom
  own = edges.filter(edge => edge.throw.number == throw.number)
  awaited = if own.is_empty() { edges } else { own }
  is_eastward = throw.thrower.side == :west
  distances = awaited.map(edge => if is_eastward { edge.to } else { canyon_width - edge.from })
  (distances.max() else panic("a space has edges")) * flight_ticks / canyon_width
}

// How far the dye has spread, from 0 to 1.
pub fn Bloom.spread(self, tick: Tick) -> F64 {
  (F64(tick % ticks_a_throw - @closes_at) / F64(bloom_ticks)).clamp(0.0, 1.0)
}
