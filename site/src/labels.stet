// Keeps the weavers' names, or their tags, from covering each other.
import ./weavers { Side, Weaver }

// No name or tag is taller than this, with its outline.
const line_height = 26

// Takes the depth where each label belongs, and lifts any that crowds the one below it.
pub fn stacked(wanted: Map<Weaver, Int>) -> Map<Weaver, Int> {
  claim every weaver: Weaver { result.has(weaver) == wanted.has(weaver) }
  claim are_apart(result) and move_only_to_make_room(result, wanted)
  claim every weaver, depth in result { 0 <= wanted[weaver] - depth <= 2 * line_height }

  upward = wanted.keys().sorted_by(weaver => -wanted[weaver])
  var placed = Map<Weaver, Int>()
  for at, weaver in upward {
    invariant every other: Weaver { placed.has(other) == upward[..at].has(other) }
    invariant are_apart(placed) and move_only_to_make_room(placed, wanted)

    placed[weaver] = clear_of(placed, weaver.side, wanted[weaver])
  }

  placed
}

// Each label has a line to itself on its rim, so it doesn't matter how wide a font makes them.
spec fn are_apart(placed: Map<Weaver, Int>) -> Bool {
  every one, depth in placed {
    every other, other_depth in placed {
      one == other or one.side != other.side or (depth - other_depth).abs() >= line_height
    }
  }
}

// A label is where it belongs, or else rests on one that belongs at least as far down.
spec fn move_only_to_make_room(placed: Map<Weaver, Int>, wanted: Map<Weaver, Int>) -> Bool {
  every one, depth in placed {
    depth == wanted[one] or any other, below in placed {
      other.side == one.side and below == depth + line_height and wanted[other] >= wanted[one]
    }
  }
}

// The nearest depth to the wanted one that's above all the labels on a rim.
fn clear_of(placed: Map<Weaver, Int>, side: Side, wanted: Int) -> Int {
  var depth = wanted
  for other in Weaver.all {
    if other.side == side and placed.get(other) is some(below) {
      depth = min(depth, below - line_height)
    }
  }

  depth
}
