// Writes SVG path data. A piece of a parabola is exactly one quadratic curve, so nothing here is
// approximated by short lines.
import ./spaces { Edge, Space }
import ./thread { Curve, Throw, canyon_width }

pub data Point { x: F64, y: F64 }

pub fn Point.text(self) -> Text { "{@x.to_fixed(1)} {@y.to_fixed(1)}" }

pub fn Point.plus(self, x: F64, y: F64) -> Point { Point { x: @x + x, y: @y + y } }

pub fn Point.distance_to(self, other: Point) -> F64 { (@x - other.x).hypot(@y - other.y) }

pub fn point_on(curve: Curve, x: F64) -> Point { Point { x, y: curve.depth(x) } }

// Where the shuttle is when it has flown this share of the way.
pub fn along(throw: Throw, share: F64) -> Point {
  across = if throw.thrower.side == :west { share } else { 1.0 - share }
  point_on(throw.curve, across * F64(canyon_width))
}

const no_shift = Point { x: 0.0, y: 0.0 }

fn arc(curve: Curve, from: F64, to: F64, shift: Point = no_shift) -> Text {
  half = (to - from) / 2.0
  control = point_on(curve, from).plus(half + shift.x, half * curve.slope(from) + shift.y)
  "Q{control.text()} {point_on(curve, to).plus(shift.x, shift.y).text()}"
}

// The pen is put down once, and never lifted. The last throw may be still in the air.
pub fn thread_path(throws: [Throw], last_share: F64 = 1.0) -> Text {
  first = throws.first() else return ""
  var path = "M{along(first, 0.0).text()}"
  for at, throw in throws {
    share = if at == throws.size - 1 { last_share } else { 1.0 }
    path.add(arc(throw.curve, along(throw, 0.0).x, along(throw, share).x))
  }

  path
}

// A corner lies somewhere between two columns, so an edge runs half a column past each end.
fn ends(edge: Edge) -> (F64, F64) { (F64(edge.from) - 0.5, F64(edge.to) + 0.5) }

fn side(curve: Curve, from: F64, to: F64, shift: Point) -> Text {
  point_on(curve, from).plus(shift.x, shift.y).text() + arc(curve, from, to, shift)
}

// Each side starts on its own throw, so a tiny line takes up the difference at each corner.
pub fn outline(space: Space, shift: Point = no_shift) -> Text {
  out = space.top.map(edge => side(edge.throw.curve, ends(edge).0, ends(edge).1, shift))
  home = space.bottom.map(edge => side(edge.throw.curve, ends(edge).1, ends(edge).0, shift))
  "M{(out + home.reversed()).join("L")}Z"
}

pub fn disc(center: Point, radius: F64) -> Text {
  // SVG enlarges an arc's radius of 0.1 until the arc is a half circle.
  width = (2.0 * radius).to_fixed(1)
  "M{center.plus(-radius, 0.0).text()}a.1 .1 0 0 0 {width} 0a.1 .1 0 0 0 -{width} 0"
}

pub fn petal(root: Point, tip: Point, girth: F64) -> Text {
  (x, y) = (tip.x - root.x, tip.y - root.y)
  bulge = girth / max(x.hypot(y), girth)
  middle = root.plus(x / 2.0, y / 2.0)
  (left, right) = (middle.plus(y * bulge, -x * bulge), middle.plus(-y * bulge, x * bulge))
  "M{root.text()}Q{left.text()} {tip.text()}Q{right.text()} {root.text()}"
}
