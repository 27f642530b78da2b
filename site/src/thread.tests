import ./design { Habit }

test "a throw takes its slack from the weaver who throws it" {
  var design = Design { habits: [Habit { stroll: 10, slack: 0 }; 6] }
  design.habit(:ama).slack = 7
  design.habit(:kofi) = Habit { stroll: 10, slack: 3, lobs: true }
  expect throws(design, 0, 3).map(throw => throw.curve) == [
    Curve { west: 0, east: 40, sag: 70 },
    Curve { west: 80, east: 40, sag: -30 },
    Curve { west: 80, east: 120, sag: 0 },
  ]
}

test "a curve hangs by its sag in the middle, whichever way it's measured" {
  curve = Curve { west: 10, east: 50, sag: 100 }
  (x, depth) = each((0, 10), (180, 95), (360, 130), (720, 50))
  expect curve.fine_depth(x) == depth * fineness
  expect curve.depth(F64(x)) == F64(depth)
}

test "each throw goes to the catcher that the route names" (design: Design, number: i16) {
  throw = throw_at(design, number)
  expect throw.catcher == design.route.catcher(throw.thrower)
}
