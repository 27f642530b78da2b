import ./design { Design, Habit }
import ./thread { Curve, fineness, throws }

fn spaces_between(curves: [(Int, Int, Int)]) -> List<Space> {
  closed_spaces(List.filled_by(curves.size, number => {
    (west, east, sag) = curves[number]
    Throw { number, thrower: :ama, catcher: :kofi, curve: Curve { west, east, sag } }
  }))
}

fn outlines(curves: [(Int, Int, Int)]) -> List<(Shape, Int, Int)> {
  spaces_between(curves).map(space => (space.shape(), space.west(), space.east()))
}

test "a gap that reaches a rim stays open" {
  expect outlines([]).is_empty()
  expect outlines([(0, 100, 0), (100, 0, 0)]).is_empty()
  expect outlines([(0, 40, 0), (80, 40, 0)]).is_empty()
}

test "two throws that cross twice make an eye" {
  expect outlines([(0, 0, 100), (75, 75, 0)]) == [(:eye, 181, 539)]
}

test "a shared peg closes a space as a crossing does" {
  expect outlines([(0, 0, 100), (0, 0, 0)]) == [(:eye, 1, 719)]
}

test "three throws make a scale, unless they cross at one point" {
  expect outlines([(0, 100, 0), (100, 0, 0), (25, 25, 0)]) == [(:scale, 181, 539)]
  expect outlines([(0, 100, 0), (100, 0, 0), (50, 50, 0)]).is_empty()
}

test "four throws make a leaf" {
  expect outlines([(0, 100, 0), (50, 150, 0), (100, 0, 0), (150, 50, 0)]) == [(:leaf, 181, 539)]
}

test "throws that coincide hold nothing, and throws that only touch part two spaces" {
  expect outlines([(0, 0, 50), (0, 0, 50)]).is_empty()
  expect outlines([(0, 0, 50), (50, 50, 0), (50, 50, -50)]).map(it => (it.1, it.2)).sorted()
    == [(1, 359), (106, 614), (361, 719)]
}

// A plain model, which knows nothing of lanes. From a point, it walks toward a rim until something
// that was above the point meets something that was below, and gives the last free column.
fn walk_to_wall(laid: [Throw], x: Int, depth: Int, step: Int) -> Int? {
  above = laid.filter(throw => throw.curve.fine_depth(x) <= depth)
  below = laid.filter(throw => throw.curve.fine_depth(x) > depth)
  var column = x
  while 0 <= column <= canyon_width {
    ceiling = try above.map(throw => throw.curve.fine_depth(column)).max()
    floor = try below.map(throw => throw.curve.fine_depth(column)).min()
    if ceiling >= floor { return column - step }
    column += step
  }

  none
}

fn expect_like_model(design: Design, count: Size) {
  laid = throws(design, 0, count)
  spaces = closed_spaces(laid)
  for sample in 0..40 {
    (x, depth) = (sample * 277 % canyon_width, sample * 25 * fineness)
    found = spaces.filter(space => {
      space.west() <= x <= space.east() and space.fine_span(x).0 <= depth < space.fine_span(x).1
    })

    if (walk_to_wall(laid, x, depth, -1), walk_to_wall(laid, x, depth, 1))
        is (some(west), some(east)) {
      expect found.map(space => (space.west(), space.east())) == [(west, east)]
    } else {
      expect found.is_empty()
    }
  }
}

test "a point is in one space if it's walled in, and in none if it isn't" (
  design: Design,
  count: u8,
) {
  expect_like_model(design, 24 - count % 24)
}

test "that holds when everyone has the same habit, and ties are everywhere" {
  habit = Habit { stroll: each(10, 15, 20), slack: each(0, 2, 24) }
  expect_like_model(Design { habits: [habit; 6], rounds: each(2, 4) }, 24)
}

test "a space's edges run from tip to tip, with no gap or overlap" (design: Design) {
  for space in closed_spaces(throws(design, 0, 24)) {
    for side in [space.top, space.bottom] {
      var next = space.west()
      for edge in side {
        expect edge.from == next and edge.to >= next
        next = edge.to + 1
      }

      expect next == space.east() + 1
    }
  }
}
