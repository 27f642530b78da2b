// Finds the spaces that a thread has closed off.
//
// Every throw spans the canyon, so each column of it has the throws in some order, with a lane
// between each two. Going from west to east, a space lasts until the throws on either side of its
// lane meet. The depths are exact, so throws that touch, coincide or cross three at a time need no
// special care.
import ./thread { Throw, canyon_width }

// A throw bounds a space in these columns, which include both ends.
pub data Edge { throw: Throw, from: Int, to: Int }

// The edges above and below, each from west to east.
pub data Space { top: List<Edge> = [], bottom: List<Edge> = [] }

pub fn Space.west(self) -> Int { @top[0].from }

pub fn Space.east(self) -> Int { @top[@top.size - 1].to }

pub fn Space.width(self) -> Int { @east() - @west() + 1 }

fn edge_at(edges: [Edge], x: Int) -> read Edge {
  edges[edges.find_where(edge => x <= edge.to) else (edges.size - 1)]
}

// The exact depths of the top and the bottom in a column.
pub fn Space.fine_span(self, x: Int) -> (Int, Int) {
  (edge_at(@top, x).throw.curve.fine_depth(x), edge_at(@bottom, x).throw.curve.fine_depth(x))
}

// The same, for drawing.
pub fn Space.span(self, x: F64) -> (F64, F64) {
  column = x.round().to_int_clamped(0, canyon_width)
  (edge_at(@top, column).throw.curve.depth(x), edge_at(@bottom, column).throw.curve.depth(x))
}

// A point inside, as a column and a fine depth.
pub fn Space.heart(self) -> (Int, Int) {
  x = (@west() + @east()) / 2
  (top, bottom) = @fine_span(x)
  (x, (top + bottom).floor_div(2))
}

pub fn Space.raised(self, distance: Int) -> Space {
  Space {
    top: @top.map(edge => edge.raised(distance)),
    bottom: @bottom.map(edge => edge.raised(distance)),
  }
}

fn Edge.raised(take self, distance: Int) -> Edge {
  @throw.curve.west -= distance
  @throw.curve.east -= distance
  self
}

// A throw, by its place in the list, and its fine depth in the column at hand.
type Strand { index: Int, depth: Int }

// A gap that reaches a rim isn't closed off, so it's left out.
pub fn closed_spaces(throws: [Throw]) -> List<Space> {
  var strands = List.filled_by(throws.size, index => Strand { index, depth: 0 })
  var lanes = List.filled(throws.size, Space {})
  var closed = List<Space>()

  for x in 0..=canyon_width {
    for edit strand in strands { strand.depth = throws[strand.index].curve.fine_depth(x) }
    put_in_order(edit strands, lane => pinch(edit lanes[lane], edit closed))

    for below in 1..strands.size {
      edit lane = lanes[below - 1]
      if strands[below - 1].depth == strands[below].depth {
        pinch(edit lane, edit closed)
      } else {
        extend(edit lane.top, throws[strands[below - 1].index], x)
        extend(edit lane.bottom, throws[strands[below].index], x)
      }
    }
  }

  closed
}

// An insertion sort, in which each swap is a crossing of two throws.
fn put_in_order(edit strands: [Strand], on_crossing: fn(Int)) {
  for next in 1..strands.size {
    var at = next
    while at > 0 and strands[at - 1].depth > strands[at].depth {
      strands.swap(at - 1, at)
      on_crossing(at - 1)
      at -= 1
    }
  }
}

fn pinch(edit lane: Space, edit closed: List<Space>) {
  space = replace(edit lane, Space {})
  if not space.top.is_empty() and space.west() > 0 { closed.push(space) }
}

fn extend(edit edges: List<Edge>, throw: Throw, x: Int) {
  if not edges.is_empty() and edges[edges.size - 1].throw.number == throw.number {
    edges[edges.size - 1].to = x
  } else {
    edges.push(Edge { throw, from: x, to: x })
  }
}

pub table Shape | one: Str | many: Str {
  eye           | "eye"    | "eyes"
  scale         | "scale"  | "scales"
  leaf          | "leaf"   | "leaves"
}

pub fn Space.shape(self) -> Shape {
  // A very short edge only nicks a corner, so it doesn't count as a side.
  sides = (@top + @bottom).count(edge => (edge.to - edge.from + 1) * 6 >= @width())
  if @is_almond() { :eye } else if sides <= 3 { :scale } else { :leaf }
}

// An almond is fullest in the middle, and is still plump halfway to each tip.
fn Space.is_almond(self) -> Bool {
  middle = @fine_height(2)
  [1, 3].all(quarters => middle * 3 / 5 < @fine_height(quarters) < middle)
}

fn Space.fine_height(self, quarters_across: Int) -> Int {
  (top, bottom) = @fine_span(@west() + @width() * quarters_across / 4)
  bottom - top
}
