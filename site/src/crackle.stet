// The hairlines left where the wax cracked.
import random { Rng }
import ./paths { Point }
import ./room { inside, room_at, stations }
import ./spaces { Space }

// The seed comes from the space, so the same space always cracks in the same way.
pub fn crackle(space: Space) -> Text {
  var rng = random.new(space.west() * 1000 + space.east())
  var path = ""
  for x in stations(space, 21.0) {
    path.add(crack(space, inside(space, x, rng.float()), edit rng))
  }

  path
}

// A crack wanders until it peters out or meets the thread.
fn crack(space: Space, start: Point, edit rng: Rng) -> Text {
  var point = start, degrees = rng.float() * 360.0, steps = ""
  for _ in 0..9 {
    degrees += (rng.float() - 0.5) * 80.0
    point = point.plus(7.0 * degrees.to_radians().cos(), 7.0 * degrees.to_radians().sin())
    if room_at(space, point) < 0.0 { break }
    steps.add(" {point.text()}")
  }

  if steps.is_empty() { "" } else { "M{start.text()}{steps}" }
}
