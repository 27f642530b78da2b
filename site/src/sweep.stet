// How the spaces are found.
//
// Every throw spans the canyon, so each column of it has the throws in some order, with a lane
// between each two. Going from west to east, a space lasts until the throws on either side of its
// lane meet. The depths are exact, so throws that touch, coincide or cross three at a time need no
// special care.
part of spaces

// A throw, by its place in the list, and its fine depth in the column at hand.
type Strand { index: Int, depth: Int }

// The lane below each strand holds the space that's open there, or an empty one.
type Sweep { throws: [Throw], strands: List<Strand>, lanes: List<Space>, ended: List<Space> }
  claim is_numbered(@throws) and lists_every_throw(@strands, @throws)
  claim @lanes.size == @strands.size
  claim every at, lane in @lanes { is_lane(lane, at, @strands, @throws) }
  claim every space in @ended { is_ended(space, @throws) }

fn sweep_across(throws: [Throw]) -> Sweep {
  proved require is_numbered(throws)
  claim result.throws == throws and result.has_swept(canyon_width)

  var sweep = Sweep {
    throws,
    strands: List.filled_by(throws.size, index => Strand { index, depth: 0 }),
    lanes: List.filled(throws.size, Space {}),
    ended: [],
  }

  for x in 0..canyon_width + 1 {
    invariant sweep.throws == throws and sweep.has_swept(x - 1) and sweep.was_in_order(x - 1, 0)

    sweep.measure(x)
    sweep.put_in_order(x)
    sweep.widen_lanes(x)
  }

  sweep
}

fn Sweep.measure(edit self, x: Int) {
  proved require 0 <= x <= canyon_width, @has_reached(x - 1), @was_in_order(x - 1, 0)
  claim identical(self, Sweep { ..old self, strands: @strands })
  claim @is_entering(x) and @was_in_order(x - 1, 0)

  for edit strand in @strands { strand.depth = @throws[strand.index].curve.fine_depth(x) }
}

// An insertion sort, in which each swap is a crossing of two throws.
fn Sweep.put_in_order(edit self, x: Int) {
  proved require @is_entering(x), @was_in_order(x - 1, 0)
  claim @is_entering(x) and @keeps(old self) and is_in_order(@strands)

  for next in 1..@strands.size {
    var at = next
    while at > 0 and @strands[at - 1].depth > @strands[at].depth {
      invariant @is_entering(x) and @keeps(old self) and @was_in_order(x - 1, next + 1)
      invariant every other in 0..=next { @was_above(other, at, x - 1) }
      invariant is_in_order_but(@strands, next, at)

      @cross(at - 1, x)
      at -= 1
    }
  }
}

fn Sweep.cross(edit self, lane: Int, x: Int) {
  proved require @is_entering(x)
  proved require 0 <= lane < @strands.size - 1, @strands[lane].depth > @strands[lane + 1].depth
  proved require @was_above(lane, lane + 1, x - 1)
  claim @is_entering(x) and @keeps(old self)
  claim @strands == (old @strands)
    .with_item_at(lane, old @strands[lane + 1])
    .with_item_at(lane + 1, old @strands[lane])

  @pinch(lane, x)
  @strands.swap(lane, lane + 1)
}

fn Sweep.widen_lanes(edit self, x: Int) {
  proved require @is_entering(x), is_in_order(@strands)
  claim @has_reached(x) and @keeps(old self) and @was_in_order(x, 0)
  claim @fills_column(x)

  for lane in 0..@strands.size - 1 {
    invariant every at in 0..@strands.size - 1 {
      reaches(@lanes[at], at, @strands, @throws, if at < lane { x } else { x - 1 })
    }

    invariant every depth: Int {
      if lane > 0 and @strands[0].depth <= depth < @strands[lane].depth { @holds(x, depth) }
    }

    if @strands[lane].depth == @strands[lane + 1].depth { @pinch(lane, x) } else { @widen(lane, x) }
  }
}

fn Sweep.pinch(edit self, lane: Int, x: Int) {
  proved require @is_measured(x)
  proved require 0 <= lane < @strands.size - 1, @strands[lane].depth >= @strands[lane + 1].depth
  proved require reaches(@lanes[lane], lane, @strands, @throws, x - 1)
  claim @strands == old @strands and @keeps(old self)
  claim @lanes == (old @lanes).with_item_at(lane, Space {})

  space = replace(edit @lanes[lane], Space {})
  if not space.top.is_empty() { @ended.push(space) }
}

fn Sweep.widen(edit self, lane: Int, x: Int) {
  proved require @is_measured(x), is_in_order(@strands)
  proved require 0 <= lane < @strands.size - 1, @strands[lane].depth < @strands[lane + 1].depth
  proved require reaches(@lanes[lane], lane, @strands, @throws, x - 1)
  claim @strands == old @strands and @keeps(old self)
  claim @lanes == (old @lanes).with_item_at(lane, @lanes[lane])
  claim reaches(@lanes[lane], lane, @strands, @throws, x)
  claim every depth: Int {
    if @strands[lane].depth <= depth < @strands[lane + 1].depth { @holds(x, depth) }
  }

  edit space = @lanes[lane]
  extend(edit space.top, @throws[@strands[lane].index], x)
  extend(edit space.bottom, @throws[@strands[lane + 1].index], x)
}

fn extend(edit edges: List<Edge>, throw: Throw, x: Int) {
  proved require edges.is_empty() or ends_at(edges, x - 1)
  proved require edges.is_empty()
    or wall(edges, x - 1).number != throw.number
    or wall(edges, x - 1) == throw
  claim is_extended(edges, old edges, throw, x)

  if not edges.is_empty() and edges[edges.size - 1].throw.number == throw.number {
    edges[edges.size - 1].to = x
  } else {
    edges.push(Edge { throw, from: x, to: x })
  }
}
