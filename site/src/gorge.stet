// What hangs in the gorge at this moment, given the design and how far the weaving has got.
import ./dye { DyePlan }
import ./playback
import ./print { patches }
import ./studio
import ./thread { throw_at, throws }
import ./tracing { Trail }
import ./weaving

live plan = DyePlan(studio.design)

pub live flown = weaving.flown(playback.tick)
pub live throw_at_hand = throw_at(studio.design, playback.done)

live begun = if @flown > 0.0 { playback.done + 1 } else { playback.done }
live laid = throws(studio.design, 0, @begun)

pub live trail = Trail { throws: @laid, last_share: if @flown > 0.0 { @flown } else { 1.0 } }

pub live dyed = patches(throws(studio.design, 0, playback.done), @plan)
pub live blooms = weaving.blooms(patches(@laid, @plan), @dyed, @throw_at_hand)
