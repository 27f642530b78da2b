// What's drawn in the wax. Each family of shapes has a filling.
import ./color { Color }
import ./inks { Inks }
import ./marks { Mark }
import ./palettes { cotton }
import ./paths { Point, disc, petal }
import ./room { inside, room_at, roomiest_point, stations }
import ./spaces { Shape, Space }

pub table Filling | title: Str {
  iris            | "Iris"
  spots           | "Spots"
  veins           | "Veins"
  plain           | "Plain"
}

// They're in the order of `Shape.all`.
pub data Fillings { chosen: [Filling; 3] = [:iris, :spots, :veins] }

pub fn Fillings.in_shape(self, shape: Shape) -> edit Filling { @chosen[Int(shape)] }

// A filling stays this far from the thread.
const margin = 5.5

spec fn is_among(paint: Color?, inks: Inks) -> Bool {
  paint is none
    or paint == cotton
    or paint == inks.accent
    or paint == inks.fine
    or paint == inks.rays
    or paint == inks.darkest
}

pub fn Filling.marks(self, space: Space, inks: Inks) -> List<Mark> {
  claim every mark in result { is_among(mark.fill, inks) and is_among(mark.stroke, inks) }

  center = roomiest_point(space)
  radius = room_at(space, center) - margin
  match self {
    :plain => []
    _ if radius < 7.0 => [Mark { path: dotted_line(space), fill: inks.fine }]
    :iris => iris(space, center, min(radius, 70.0), inks)
    :spots => spots(space, radius, inks)
    :veins => veins(space, inks)
  }
}

// Dots along the middle of a space.
fn dotted_line(space: Space) -> Text {
  points = stations(space, 9.0).map(x => inside(space, x))
  points.filter(point => room_at(space, point) > margin).map(point => disc(point, 1.9)).join("")
}

fn round_about(center: Point, radius: F64, turns: F64) -> Point {
  angle = (turns * 360.0).to_radians()
  center.plus(radius * angle.cos(), radius * angle.sin())
}

fn iris(space: Space, center: Point, radius: F64, inks: Inks) -> List<Mark> {
  count = (radius / 2.0).to_int_clamped(8, 20)
  rays = List.filled_by(count, at => {
    turns = F64(at) / F64(count)
    petal(
      round_about(center, radius * 0.36, turns),
      round_about(center, radius * 0.86, turns),
      radius * 2.6 / F64(count),
    )
  })

  [
    Mark { path: ripples(space, center, radius), stroke: inks.accent, width: 4.5 },
    Mark { path: disc(center, radius - 1.0), fill: cotton, stroke: inks.darkest, width: 2.5 },
    Mark { path: rays.join(""), fill: inks.rays },
    Mark { path: disc(center, radius * 0.3), fill: inks.darkest },
  ]
}

// Arcs that spread from the iris to both ends of its space.
fn ripples(space: Space, center: Point, radius: F64) -> Text {
  var path = ""
  for x in stations(space, 13.0) {
    (top, bottom) = rung(space, x) else continue
    bulge = ((bottom.y - top.y) * 0.3).copysign(x - center.x)
    control = inside(space, x + bulge / 2.0).plus(bulge / 2.0, 0.0)
    if (x - center.x).abs() > radius { path.add("M{top.text()}Q{control.text()} {bottom.text()}") }
  }

  path
}

// The ends of a line down a space that keeps clear of the thread, if there's room for one.
fn rung(space: Space, x: F64) -> (Point, Point)? {
  room = room_at(space, inside(space, x))
  clear = margin + 3.0
  if room <= clear { return none }
  share = clear / room / 2.0
  (inside(space, x, share), inside(space, x, 1.0 - share))
}

// Staggered rows that bend with the thread, and whose spots shrink where the rows crowd together.
fn spots(space: Space, radius: F64, inks: Inks) -> List<Mark> {
  rows = (radius / 5.0).to_int_clamped(1, 30)
  var outer = "", inner = ""
  for column, x in stations(space, 11.0) {
    crowding = room_at(space, inside(space, x)) / (radius + margin)
    for row in column % 2..rows by 2 {
      point = inside(space, x, F64(row + 1) / F64(rows + 1))
      size = min(6.0 * crowding, room_at(space, point) - margin)
      if size > 1.2 { outer.add(disc(point, size)) }
      if size > 3.6 { inner.add(disc(point.plus(0.6, 0.8), size * 0.5)) }
    }
  }

  [Mark { path: outer, fill: cotton }, Mark { path: inner, fill: inks.accent }]
}

// Pairs of blades that lean away from a dotted midrib. Their dye just misses the shape that was
// waxed.
fn veins(space: Space, inks: Inks) -> List<Mark> {
  var waxed = "", dyed = ""
  for x in stations(space, 19.0) {
    (top, bottom) = rung(space, x) else continue
    room = room_at(space, inside(space, x))
    root = inside(space, x - room * 0.65)
    if room < 12.0 or room_at(space, root) < 10.0 { continue }
    girth = min(room * 0.3, 9.0)
    for (stalk, tip) in [(root.plus(0.0, -4.0), top), (root.plus(0.0, 4.0), bottom)] {
      waxed.add(petal(stalk, tip, girth))
      dyed.add(petal(stalk.plus(2.0, 0.0), tip.plus(2.0, 0.0), girth))
    }
  }

  [
    Mark { path: waxed, fill: cotton },
    Mark { path: dyed, fill: inks.accent },
    Mark { path: dotted_line(space), fill: inks.fine },
  ]
}
