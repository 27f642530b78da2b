// A slow, plain model of the dyes, which knows nothing of plans or repeats.
import ./design { Design }
import ./thread { throws }

// Starts in vat 0, far up the gorge, and moves on a vat for each throw on the way down to a point.
// Every ring goes evenly into the 120 throws before the first.
pub fn counted_vat(design: Design, x: Int, fine_depth: Int) -> Int {
  above = throws(design, -120, 330).count(throw => throw.curve.fine_depth(x) <= fine_depth)
  above % design.palette.in_use
}

// Goes on round by round, until the weavers and the ring are both back where they began.
pub fn rounds_a_tile(design: Design) -> Int {
  var rounds = 1
  while rounds % design.rounds != 0 or rounds * 6 % design.palette.in_use != 0 { rounds += 1 }

  rounds
}
