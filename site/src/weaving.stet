// The weaving as time passes. All that moves is a function of one number, so lingering, skipping
// and going back can only ever arrive at the same picture.
import ./print { Patch }
import ./thread { Throw, canyon_width }

// Twelve rounds fill the gorge, which is a whole number of repeats of any length.
pub const throws_in_gorge = 72

// The shuttle flies for the first part of a throw, and the rest lets the last dye finish blooming.
pub const ticks_a_throw = 10_000
const flight_ticks = 6000
const bloom_ticks = ticks_a_throw - flight_ticks

pub const last_tick = throws_in_gorge * ticks_a_throw

pub type Tick = Int where 0 <= it <= last_tick

pub fn throws_done(tick: Tick) -> Size { tick / ticks_a_throw }

// The share of the way that the shuttle has flown in the throw at hand.
pub fn flown(tick: Tick) -> F64 { min(F64(tick % ticks_a_throw) / F64(flight_ticks), 1.0) }

// A space that the throw at hand will close, this many ticks into it.
pub data Bloom { patch: Patch, closes_at: Int }

// A space closes as the shuttle leaves the last of its edges.
pub fn blooms(patches: [Patch], throw: Throw) -> List<Bloom> {
  patches.filter_map(patch => {
    edges = (patch.space.top + patch.space.bottom).filter(edge => edge.throw.number == throw.number)
    distances = edges.map(edge => if throw.thrower.side == :west {
      edge.to
    } else {
      canyon_width - edge.from
    })

    some(Bloom { patch, closes_at: (try distances.max()) * flight_ticks / canyon_width })
  })
}

// How far the dye has spread, from 0 to 1.
pub fn Bloom.spread(self, tick: Tick) -> F64 {
  (F64(tick % ticks_a_throw - @closes_at) / F64(bloom_ticks)).clamp(0.0, 1.0)
}
