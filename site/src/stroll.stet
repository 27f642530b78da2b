// Where the weavers stand. A depth is a distance down the gorge, in the drawing's units.
//
// If everyone just walked on, the quick ones would leave the rest behind, and nothing would ever
// repeat. So each walks a lap, going on ahead and then doubling back, and all the laps end the
// same distance down the gorge.
import ./design { Design, Rounds, Stroll, least_stroll }
import ./weavers { Weaver }

pub const pace = 24

// How far the party as a whole moves in a round.
pub const round_length = least_stroll * pace

// The gap between one weaver and the next when nobody hurries.
const spacing = round_length / 6

pub fn repeat_length(rounds: Rounds) -> Int { rounds * round_length }

// The depth that someone has reached after walking this far.
fn reached(walked: Int, stroll: Stroll, rounds: Rounds) -> Int {
  lap = rounds * stroll * pace
  turning_point = (lap + repeat_length(rounds)) / 2
  into_lap = walked.floor_mod(lap)
  walked.floor_div(lap) * repeat_length(rounds) + min(into_lap, 2 * turning_point - into_lap)
}

// Where a weaver catches the shuttle in a round, and loops the thread over a peg on the rim.
pub fn peg(design: Design, weaver: Weaver, round: Int) -> Int { past_peg(design, weaver, round, 0) }

// Where a weaver is after walking this much further.
pub fn past_peg(design: Design, weaver: Weaver, round: Int, further: Int) -> Int {
  // Each is at a different point of their lap, so they don't all turn back together.
  head_start = Int(weaver)
  stroll = design.habit(weaver).stroll
  walked = (round + head_start) * stroll * pace + further
  reached(walked, stroll, design.rounds) - head_start * (round_length - spacing)
}

// Nobody jumps or marks time.
pub proof fn every_step_is_walked(walked: Int, stroll: Stroll, rounds: Rounds) {
  require walked.abs() < 1_000_000_000
  claim (reached(walked + 1, stroll, rounds) - reached(walked, stroll, rounds)).abs() == 1
}

pub proof fn pegs_repeat(design: Design, weaver: Weaver, round: Int) {
  require -1_000_000 <= round <= 1_000_000
  claim peg(design, weaver, round + design.rounds)
    == peg(design, weaver, round) + repeat_length(design.rounds)
}

// Nobody is left behind, or gets four rounds ahead.
pub proof fn party_keeps_together(design: Design, weaver: Weaver, round: Int) {
  require -1_000_000 <= round <= 1_000_000
  claim round * round_length <= peg(design, weaver, round) < (round + 4) * round_length

  lead_is_small(round + Int(weaver), design.habit(weaver).stroll, design.rounds)
}

proof fn lead_is_small(strolls: Int, stroll: Stroll, rounds: Rounds) {
  require -2_000_000 <= strolls <= 2_000_000

  spec lead = reached(strolls * stroll * pace, stroll, rounds) - strolls * round_length
  claim 0 <= lead <= 3 * round_length

  prove (strolls * stroll * pace).floor_div(rounds * stroll * pace) == strolls.floor_div(rounds)
}
