// A slow, plain model of the dyes, which knows nothing of plans or repeats.
import ./design { Design }
import ./thread { throws }

// Starts in vat 0, far up the gorge, and moves on a vat for each throw on the way down to a point.
pub fn counted_vat(design: Design, x: Int, fine_depth: Int) -> Int {
  throws(design, -90, 240).count(throw => throw.curve.fine_depth(x) <= fine_depth) % 6
}
