// What each weaver is doing at a moment: catching, throwing or strolling to the next peg.
import ./design { Design }
import ./stroll { pace, past_peg }
import ./weavers { Weaver, throws_a_round }
import ./weaving { Tick, ticks_a_throw }

// `reach` is 1 with both hands on the peg, and 0 back on the ledge. `stride` swings from -1 to 1.
pub data Pose { depth: Int, reach: F64, stride: F64 }

pub fn pose(design: Design, weaver: Weaver, tick: Tick) -> Pose {
  round_ticks = throws_a_round * ticks_a_throw
  own_tick = tick - design.route.turn_of(weaver) * ticks_a_throw

  // These times are in throws. The shuttle arrives 0.4 of one before it's thrown on.
  since_throwing = F64(own_tick.floor_mod(round_ticks)) / F64(ticks_a_throw)
  until_throwing = F64(throws_a_round) - since_throwing
  strolled = ((since_throwing - 0.3) / 5.0).clamp(0.0, 1.0)
  reach = max(1.5 - 2.0 * since_throwing, 2.2 - 2.0 * until_throwing).clamp(0.0, 1.0)

  paces = strolled * F64(design.habit(weaver).stroll)
  further = (paces * F64(pace)).to_int_clamped()
  depth = past_peg(design, weaver, own_tick.floor_div(round_ticks), further)
  Pose { depth, reach, stride: (paces * 180.0).to_radians().sin() }
}
