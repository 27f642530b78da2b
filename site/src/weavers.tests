test "a new catcher trades turns with the old one" {
  var route = Route()
  route.aim(:ama, :sefu)
  expect route.turns == [:ama, :sefu, :bisi, :tunde, :nia, :kofi]
}

test "Ama still starts after she has traded turns" {
  var route = Route()
  route.aim(:kofi, :ama)
  expect route.turns == [:ama, :tunde, :nia, :sefu, :bisi, :kofi]
}

test "the shuttle comes home through all six, however it's aimed" (aims: List<(Weaver, Weaver)>) {
  var route = Route()
  for (thrower, catcher) in aims { route.aim(thrower, catcher) }

  var holder = Weaver.ama, visited = Set<Weaver>()
  for _ in 0..6 {
    visited.add(holder)
    expect route.catcher(holder).side != holder.side
    holder = route.catcher(holder)
  }

  expect visited.size == 6 and holder == :ama
}
