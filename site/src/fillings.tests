import ./design { Design }
import ./palettes { NamedPalette, Palette }
import ./print { Patch }
import ./repeat { one_repeat }
import ./spaces { closed_spaces }
import ./svg_reader { number }
import ./thread { Curve, Throw }

const market = NamedPalette.market.palette()

// What's printed over the two coats of dye, in the one space between some curves.
fn waxwork(
  curves: [(Int, Int, Int)],
  vat: Int = 0,
  palette: Palette = market,
  fillings: Fillings = Fillings {},
) -> List<Mark> {
  laid = List.filled_by(curves.size, at => {
    (west, east, sag) = curves[at]
    Throw { number: at, thrower: :ama, catcher: :kofi, curve: Curve { west, east, sag } }
  })

  [space] = closed_spaces(laid) else panic("there isn't one space")
  Patch { space, vat }.marks(palette, fillings)[2..]
}

const an_eye = [(0, 0, 100), (0, 0, 0)]
const a_scale = [(0, 400, 0), (400, 0, 0), (100, 100, 0)]
const a_leaf = [(0, 200, 0), (100, 300, 0), (200, 0, 0), (300, 100, 0)]
const a_sliver = [(0, 0, 20), (0, 0, 0)]

fn motif(mark: Mark) -> Str {
  if mark.path.has('a') { return "dots" }
  if mark.fill is not none { return "petals" }
  if mark.path.has('Q') { "ripples" } else { "crackle" }
}

test "each shape starts with its own filling, and all have crackle" {
  expect waxwork(an_eye).map(motif) == ["ripples", "dots", "petals", "dots", "crackle"]
  expect waxwork(a_scale).map(motif) == ["dots", "dots", "crackle"]
  expect waxwork(a_leaf).map(motif) == ["petals", "petals", "dots", "crackle"]
  expect waxwork(a_sliver).map(motif) == ["dots", "crackle"]
}

test "any filling goes in any shape, and changes no other family's" {
  (filling, wanted) = each(
    (Filling.iris, "ripples dots petals dots crackle"),
    (Filling.spots, "dots dots crackle"),
    (Filling.veins, "petals petals dots crackle"),
    (Filling.plain, "crackle"),
  )
  examples: List<List<(Int, Int, Int)>> = [an_eye[..], a_scale[..], a_leaf[..]]
  for shape in Shape.all {
    var fillings = Fillings {}
    fillings.in_shape(shape) = filling
    for at, curves in examples {
      marks = waxwork(curves, fillings: fillings)
      if at == Int(shape) {
        expect marks.map(motif).join(" ") == wanted
      } else {
        expect marks == waxwork(curves)
      }
    }
  }
}

test "a narrow space keeps its dotted line, unless its family is plain" {
  for filling in Filling.all {
    marks = waxwork(a_sliver, fillings: Fillings { chosen: [filling; 3] })
    expect marks.map(motif).join(" ") == if filling == :plain { "crackle" } else { "dots crackle" }
  }
}

test "no filling is lost against what it's printed on" {
  (palette, vat) = (NamedPalette.all[each(0..NamedPalette.all.size)].palette(), each(0..6))
  [arcs, white, rays, pupil, cracks] =
    waxwork(an_eye, vat: vat, palette: palette) else panic("no eye")
  [rings, centers, _] = waxwork(a_scale, vat: vat, palette: palette) else panic("no scale")
  [waxed, blades, midrib, _] = waxwork(a_leaf, vat: vat, palette: palette) else panic("no leaf")
  for mark in [arcs, cracks] {
    expect mark.stroke != palette.color(vat) and mark.stroke is not none and mark.width > 0.0
  }

  for mark in [white, rings, waxed, blades, midrib] {
    expect mark.fill != palette.color(vat) and mark.fill is not none
  }

  for mark in [rays, pupil, centers, blades] {
    expect mark.fill != cotton and mark.fill is not none
  }
}

// Points on one dot, petal, ripple or crack, read from its text.
fn points_on(figure: Str) -> List<Point> {
  numbers = figure.replace("Q", " ").replace("a", " ").words().list().map(word => number(word))
  points =
    List.filled_by(numbers.size / 2, at => Point { x: numbers[2 * at], y: numbers[2 * at + 1] })
  if figure.has('a') {
    radius = numbers[7] / 2.0
    return [(0.0, 0.0), (1.0, 1.0), (2.0, 0.0), (1.0, -1.0)].map(
      ((x, y)) => points[0].plus(x * radius, y * radius)
    )
  }

  if not figure.has('Q') { return points }

  // Each control point gives way to the middle of its curve.
  List.filled_by(points.size, at => {
    if at % 2 == 0 { return points[at] }
    (from, control, to) = (points[at - 1], points[at], points[at + 1])
    Point { x: (from.x + 2.0 * control.x + to.x) / 4.0, y: (from.y + 2.0 * control.y + to.y) / 4.0 }
  })
}

// The thread's edge covers this much on each side.
const under_thread = 2.5

test "no filling or crack strays past the thread" (design: Design) {
  set_time_limit(120s)
  choices = Filling.all.map(filling => Fillings { chosen: [filling; 3] })
  for patch in one_repeat(design) {
    for mark in choices.flat_map(fillings => patch.marks(design.palette, fillings)[2..].list()) {
      for point in mark.path.split('M').list()[1..].flat_map(figure => points_on(figure)) {
        (top, bottom) = patch.space.span(point.x)
        expect F64(patch.space.west()) <= point.x <= F64(patch.space.east())
        expect top - under_thread < point.y + F64(patch.origin()) < bottom + under_thread
      }
    }
  }
}
