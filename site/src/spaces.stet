// Finds the spaces that a thread has closed off.
import ./thread { Throw, canyon_width, exact_depth }

part enclosure
part sweep
part lemmas/spaces

// A throw bounds a space in these columns, which include both ends.
pub data Edge { throw: Throw, from: Int, to: Int }

// The edges above and below, each from west to east.
pub data Space { top: List<Edge> = [], bottom: List<Edge> = [] }

pub fn Space.west(self) -> Int { @top[0].from }

pub fn Space.east(self) -> Int { @top[@top.size - 1].to }

pub fn Space.width(self) -> Int { @east() - @west() + 1 }

fn edge_at(edges: [Edge], x: Int) -> read Edge {
  edges[edges.find_where(edge => x <= edge.to) else (edges.size - 1)]
}

// The exact depths of the top and the bottom in a column.
pub fn Space.fine_span(self, x: Int) -> (Int, Int) {
  claim has_edges(self) and result.0 == level(@top, x) and result.1 == level(@bottom, x)

  (edge_at(@top, x).throw.curve.fine_depth(x), edge_at(@bottom, x).throw.curve.fine_depth(x))
}

// The same, for drawing.
pub fn Space.span(self, x: F64) -> (F64, F64) {
  column = x.round().to_int_clamped(0, canyon_width)
  (edge_at(@top, column).throw.curve.depth(x), edge_at(@bottom, column).throw.curve.depth(x))
}

// A point inside, as a column and a fine depth.
pub fn Space.heart(self) -> (Int, Int) {
  claim every throws: List<Throw> {
    if is_clear(self, throws) { holds(self, result.0, result.1) }
  }

  x = (@west() + @east()) / 2
  (top, bottom) = @fine_span(x)
  (x, (top + bottom).floor_div(2))
}

pub fn Space.raised(self, distance: Int) -> Space {
  Space {
    top: @top.map(edge => edge.raised(distance)),
    bottom: @bottom.map(edge => edge.raised(distance)),
  }
}

fn Edge.raised(take self, distance: Int) -> Edge {
  @throw.curve.west -= distance
  @throw.curve.east -= distance
  self
}

// A gap that reaches a rim isn't closed off, so it's left out.
pub fn closed_spaces(throws: [Throw]) -> List<Space> {
  // Throws are told apart by their numbers.
  require every at in 0..throws.size { throws[at].number - at == throws[0].number }

  // A point is in a space if thread walls it in, and not otherwise.
  claim every x in 0..=canyon_width {
    every depth: Int {
      any_holds(result, x, depth) == is_walled_in(throws, x, depth)
    }
  }

  // No thread runs through a space, and a space goes on until the thread meets at each end.
  claim every space in result { is_clear(space, throws) }
  claim every space in result {
    is_pinched(space, throws, space.west() - 1) and is_pinched(space, throws, space.east() + 1)
  }

  sweep = sweep_across(throws)
  closed = sweep.ended.filter(space => space.west() > 0)
  prove every x in 0..=canyon_width {
    every depth: Int {
      any_holds(closed, x, depth) == is_walled_in(throws, x, depth)
    }
  } by {
    holds_what_is_walled_in(sweep, closed, x, depth)
  }

  closed
}

pub table Shape | one: Str | many: Str | title: Str {
  eye           | "eye"    | "eyes"    | "Eyes"
  scale         | "scale"  | "scales"  | "Scales"
  leaf          | "leaf"   | "leaves"  | "Leaves"
}

pub fn Space.shape(self) -> Shape {
  // A very short edge only nicks a corner, so it doesn't count as a side.
  sides = (@top + @bottom).count(edge => (edge.to - edge.from + 1) * 6 >= @width())
  if @is_almond() { :eye } else if sides <= 3 { :scale } else { :leaf }
}

// An almond is fullest in the middle, and is still plump halfway to each tip.
fn Space.is_almond(self) -> Bool {
  middle = @fine_height(2)
  [1, 3].all(quarters => middle * 3 / 5 < @fine_height(quarters) < middle)
}

fn Space.fine_height(self, quarters_across: Int) -> Int {
  (top, bottom) = @fine_span(@west() + @width() * quarters_across / 4)
  bottom - top
}
