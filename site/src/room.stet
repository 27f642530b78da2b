// Measures a space, so that a filling can be fitted to it without being clipped.
import ./paths { Point }
import ./spaces { Space }
import ./thread { Curve }

// The point that's this share of the way from the top of a space to its bottom.
pub fn inside(space: Space, x: F64, share: F64 = 0.5) -> Point {
  (top, bottom) = space.span(x)
  Point { x, y: top + (bottom - top) * share }
}

fn distance_below(curve: Curve, point: Point) -> F64 {
  slope = curve.slope(point.x)
  (point.y - curve.depth(point.x)) / (1.0 + slope * slope).sqrt()
}

// About how far a point is from the nearest thread. It's negative outside the space.
pub fn room_at(space: Space, point: Point) -> F64 {
  var room = min(point.x - F64(space.west()), F64(space.east()) - point.x)
  for edge in space.top { room = min(room, distance_below(edge.throw.curve, point)) }
  for edge in space.bottom { room = min(room, -distance_below(edge.throw.curve, point)) }

  room
}

// Evenly spaced places across a space, centered in it. There's always at least one.
pub fn stations(space: Space, gap: F64) -> List<F64> {
  count = max((F64(space.width()) / gap).to_int_clamped(), 1)
  first = (F64(space.west() + space.east()) - F64(count - 1) * gap) / 2.0
  List.filled_by(count, at => first + F64(at) * gap)
}

pub fn roomiest_point(space: Space) -> Point {
  middles = stations(space, 4.0).map(x => inside(space, x))
  middles.max_by(point => room_at(space, point)) else panic("there's always a station")
}

// How far it is from a point to the furthest part of the space.
pub fn reach_from(space: Space, center: Point) -> F64 {
  border = stations(space, 4.0).flat_map(x => [inside(space, x, 0.0), inside(space, x, 1.0)])
  border.map(point => point.distance_to(center)).max() else panic("there's always a station")
}
