// What sweep.stet keeps true as it goes, and the steps from there to spaces.stet's claims.
part of spaces

spec fn is_between(throws: [Throw], x: Int, depth: Int) -> Bool {
  (any upper in throws { exact_depth(upper.curve, x) <= depth })
    and (any lower in throws { depth < exact_depth(lower.curve, x) })
}

spec fn is_numbered(throws: [Throw]) -> Bool {
  every at, throw in throws { throw.number == throws[0].number + at }
}

spec fn lists_every_throw(strands: [Strand], throws: [Throw]) -> Bool {
  strands.size == throws.size
    and (every strand in strands { 0 <= strand.index < throws.size })
    and every index in 0..throws.size {
      any strand in strands { strand.index == index }
    }
}

spec fn depth_at(strand: Strand, throws: [Throw], x: Int) -> Int {
  if 0 <= strand.index < throws.size { exact_depth(throws[strand.index].curve, x) } else { 0 }
}

spec fn ends_at(edges: [Edge], x: Int) -> Bool {
  not edges.is_empty()
    and edges[edges.size - 1].to == x
    and every at in 0..edges.size - 1 { edges[at].to < x }
}

spec fn is_extended(edges: [Edge], before: [Edge], throw: Throw, x: Int) -> Bool {
  ends_at(edges, x)
    and wall(edges, x) == throw
    and if before.is_empty() {
      edges[0].from == x
    } else {
      edges[0].from == before[0].from
        and every column in 0..x { wall(edges, column) == wall(before, column) }
    }
}

spec fn is_begun(space: Space, throws: [Throw]) -> Bool {
  is_clear(space, throws) and (space.west() == 0 or is_pinched(space, throws, space.west() - 1))
}

spec fn is_ended(space: Space, throws: [Throw]) -> Bool {
  is_begun(space, throws)
    and space.east() < canyon_width
    and is_pinched(space, throws, space.east() + 1)
}

// An open space has just the strands up to its lane above it.
spec fn is_lane(space: Space, lane: Int, strands: [Strand], throws: [Throw]) -> Bool {
  if space.top.is_empty() { return space.bottom.is_empty() }
  is_begun(space, throws) and lane < strands.size - 1 and every at, strand in strands {
    0 <= strand.index < throws.size and is_above(space, throws[strand.index]) == (at <= lane)
  }
}

// In this column, a strand that is now above the lane met one that is now below it.
spec fn is_shut(lane: Int, strands: [Strand], throws: [Throw], x: Int) -> Bool {
  any upper in 0..strands.size {
    any lower in 0..strands.size {
      upper <= lane < lower
        and depth_at(strands[upper], throws, x) >= depth_at(strands[lower], throws, x)
    }
  }
}

// A lane's space runs as far as this column, or else the lane was shut there.
spec fn reaches(space: Space, lane: Int, strands: [Strand], throws: [Throw], x: Int) -> Bool {
  if space.top.is_empty() {
    x < 0 or is_shut(lane, strands, throws, x)
  } else {
    ends_at(space.top, x) and ends_at(space.bottom, x)
  }
}

spec fn is_in_order(strands: [Strand]) -> Bool {
  every lower in 0..strands.size {
    every upper in 0..lower { strands[upper].depth <= strands[lower].depth }
  }
}

// The strands up to `last` are in order, but for one that may have further to rise.
spec fn is_in_order_but(strands: [Strand], last: Int, rising: Int) -> Bool {
  every lower in 0..min(last + 1, strands.size) {
    every upper in 0..lower {
      lower == rising or strands[upper].depth <= strands[lower].depth
    }
  }
}

// Before the first column, any order will do.
spec fn Sweep.was_above(self, upper: Int, lower: Int, x: Int) -> Bool {
  require 0 <= upper < @strands.size, 0 <= lower < @strands.size

  x < 0 or depth_at(@strands[upper], @throws, x) <= depth_at(@strands[lower], @throws, x)
}

// The strands from `first` on are still where the order of column x left them.
spec fn Sweep.was_in_order(self, x: Int, first: Int) -> Bool {
  every lower in 0..@strands.size {
    every upper in 0..lower { lower < first or @was_above(upper, lower, x) }
  }
}

spec fn Sweep.is_entering(self, x: Int) -> Bool { @is_measured(x) and @has_reached(x - 1) }

spec fn Sweep.fills_column(self, x: Int) -> Bool {
  every depth: Int {
    if is_between(@throws, x, depth) { @holds(x, depth) }
  }
}

spec fn Sweep.has_swept(self, x: Int) -> Bool {
  @has_reached(x) and every column in 0..=x { @fills_column(column) }
}

spec fn Sweep.is_measured(self, x: Int) -> Bool {
  0 <= x <= canyon_width
    and every strand in @strands { strand.depth == depth_at(strand, @throws, x) }
}

spec fn Sweep.has_reached(self, x: Int) -> Bool {
  every lane in 0..@lanes.size - 1 { reaches(@lanes[lane], lane, @strands, @throws, x) }
}

spec fn Sweep.holds(self, x: Int, depth: Int) -> Bool {
  any_holds(@lanes, x, depth) or any_holds(@ended, x, depth)
}

// No point that was in a space has been lost.
spec fn Sweep.keeps(self, before: Sweep) -> Bool {
  @throws == before.throws and every x in 0..=canyon_width {
    every depth: Int {
      if before.holds(x, depth) { @holds(x, depth) }
    }
  }
}

// A space can't run on through a column in which it's blocked.
proof fn stops_at_walls(space: Space, throws: [Throw], x: Int, depth: Int) {
  require is_clear(space, throws), holds(space, x, depth), is_walled_in(throws, x, depth)
  claim 0 < space.west() and space.east() < canyon_width
}

proof fn is_walled_in_throughout(space: Space, throws: [Throw], x: Int, depth: Int) {
  require is_ended(space, throws), space.west() > 0, holds(space, x, depth)
  claim is_walled_in(throws, x, depth)

  prove is_clear_at(space, throws, x)
}

proof fn holds_what_is_walled_in(sweep: Sweep, closed: [Space], x: Int, depth: Int) {
  require sweep.has_swept(canyon_width)
  require every space in closed { sweep.ended.has(space) and space.west() > 0 }
  require every space in sweep.ended { space.west() == 0 or closed.has(space) }
  require 0 <= x <= canyon_width, Int.min_value() <= depth <= Int.max_value()
  claim any_holds(closed, x, depth) == is_walled_in(sweep.throws, x, depth)

  prove sweep.fills_column(x)

  if closed.find_where(space => holds(space, x, depth)) is some(at) {
    is_walled_in_throughout(closed[at], sweep.throws, x, depth)
  } else if is_walled_in(sweep.throws, x, depth) {
    prove is_between(sweep.throws, x, depth)
    if sweep.lanes.find_where(space => holds(space, x, depth)) is some(lane) {
      stops_at_walls(sweep.lanes[lane], sweep.throws, x, depth)
    } else if sweep.ended.find_where(space => holds(space, x, depth)) is some(place) {
      stops_at_walls(sweep.ended[place], sweep.throws, x, depth)
    }
  }
}
