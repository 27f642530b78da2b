import ./thread { throw_at }

test "the thrower and the catcher each have their hands where the shuttle is" (
  design: Design,
  number: u8,
) {
  throw = throw_at(design, number % 72)
  thrower = pose(design, throw.thrower, throw.number * ticks_a_throw)
  catcher = pose(design, throw.catcher, throw.number * ticks_a_throw + 6001)
  expect (thrower.depth, thrower.reach) == (throw.start().1, 1.0)
  expect (catcher.depth, catcher.reach) == (throw.end().1, 1.0)
}

test "in a round, a weaver is seen to walk their stroll" (design: Design, weaver: Weaver) {
  depths = List.filled_by(601, step => pose(design, weaver, step * 100).depth)
  var walked = 0
  for step in 1..depths.size { walked += (depths[step] - depths[step - 1]).abs() }

  expect walked == design.habit(weaver).stroll * pace
}
