import ./dye { DyePlan }
import ./patterns { first_design }
import ./print { patches }
import ./thread { Curve }
import ./weavers { Weaver }

test "dye waits for the shuttle to close the space, and is done by the next throw" {
  // These curves share their west peg, and cross halfway over.
  (thrower, closed) = each((Weaver.ama, 3000), (Weaver.kofi, 6000))
  first = Throw { number: 0, thrower, catcher: :nia, curve: Curve { west: 0, east: 0, sag: 100 } }
  second = Throw { ..first, number: 1, curve: Curve { west: 0, east: 200, sag: 0 } }
  [bloom] = blooms(patches([first, second], DyePlan(first_design)), second) else panic("not one")
  expect bloom.spread(ticks_a_throw + closed - 10) == 0.0
  expect bloom.spread(ticks_a_throw + closed + 10) > 0.0
  expect bloom.spread(2 * ticks_a_throw - 1) == 1.0
}

test "a space that the throw borders twice isn't closed until the second time" {
  // The first throw arches up through the last, which leaves and comes back to the space above.
  first = Throw {
    number: 0,
    thrower: :ama,
    catcher: :kofi,
    curve: Curve { west: 175, east: 175, sag: -100 },
  }

  roof = Throw { ..first, number: 1, curve: Curve { west: 100, east: 100, sag: -100 } }
  last = Throw { ..first, number: 2, curve: Curve { west: 100, east: 100, sag: 0 } }
  closing = blooms(patches([first, roof, last], DyePlan(first_design)), last)
  expect closing.map(bloom => bloom.closes_at) == [539 * 6000 / 720, 719 * 6000 / 720]
}
