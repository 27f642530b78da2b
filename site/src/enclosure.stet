// What it means for thread to close off a space. The claims of `closed_spaces` are in these words.
part of spaces

// The throw that bounds a space in a column.
spec fn wall(edges: [Edge], x: Int) -> Throw {
  require not edges.is_empty()

  edges[edges.find_where(edge => x <= edge.to) else (edges.size - 1)].throw
}

spec fn level(edges: [Edge], x: Int) -> Int {
  require not edges.is_empty()

  exact_depth(wall(edges, x).curve, x)
}

spec fn has_edges(space: Space) -> Bool { not space.top.is_empty() and not space.bottom.is_empty() }

// Whether a throw lies above a space at its west tip.
spec fn is_above(space: Space, throw: Throw) -> Bool {
  has_edges(space)
    and exact_depth(throw.curve, space.top[0].from) <= level(space.top, space.top[0].from)
}

spec fn holds(space: Space, x: Int, depth: Int) -> Bool {
  has_edges(space)
    and space.west() <= x <= space.east()
    and level(space.top, x) <= depth < level(space.bottom, x)
}

spec fn any_holds(spaces: [Space], x: Int, depth: Int) -> Bool {
  any space in spaces { holds(space, x, depth) }
}

// In this column the space lies between two real throws, and every throw keeps to its own side.
spec fn is_clear_at(space: Space, throws: [Throw], x: Int) -> Bool {
  has_edges(space)
    and throws.has(wall(space.top, x))
    and throws.has(wall(space.bottom, x))
    and level(space.top, x) < level(space.bottom, x)
    and every throw in throws {
      if is_above(space, throw) {
        exact_depth(throw.curve, x) <= level(space.top, x)
      } else {
        exact_depth(throw.curve, x) >= level(space.bottom, x)
      }
    }
}

spec fn is_clear(space: Space, throws: [Throw]) -> Bool {
  has_edges(space)
    and 0 <= space.west() <= space.east()
    and every x in space.west()..=space.east() { is_clear_at(space, throws, x) }
}

// In this column, a throw from above the space has met one from below it.
spec fn is_pinched(space: Space, throws: [Throw], x: Int) -> Bool {
  any upper in throws {
    any lower in throws {
      is_above(space, upper)
        and not is_above(space, lower)
        and exact_depth(upper.curve, x) >= exact_depth(lower.curve, x)
    }
  }
}

// In `column`, a throw from above the point has met one from below it.
spec fn is_blocked(throws: [Throw], x: Int, depth: Int, column: Int) -> Bool {
  any upper in throws {
    any lower in throws {
      exact_depth(upper.curve, x) <= depth < exact_depth(lower.curve, x)
        and exact_depth(upper.curve, column) >= exact_depth(lower.curve, column)
    }
  }
}

// Thread bars the way from this point to each rim.
spec fn is_walled_in(throws: [Throw], x: Int, depth: Int) -> Bool {
  (any west in 0..x { is_blocked(throws, x, depth, west) })
    and (any east in x + 1..=canyon_width { is_blocked(throws, x, depth, east) })
}
