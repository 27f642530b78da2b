import ./design { Design }
import ./dye { DyePlan }
import ./helpers { design_of }
import ./paths { along }
import ./patterns { first_design }
import ./print { patches }
import ./thread { Curve, throws }
import ./weavers { Weaver }

test "dye waits for the shuttle to close the space, and is done by the next throw" {
  // These curves share their west peg, and cross halfway over.
  (thrower, closed) = each((Weaver.ama, 3000), (Weaver.kofi, 6000))
  first = Throw { number: 0, thrower, catcher: :nia, curve: Curve { west: 0, east: 0, sag: 100 } }
  second = Throw { ..first, number: 1, curve: Curve { west: 0, east: 200, sag: 0 } }
  [bloom] =
    blooms(patches([first, second], DyePlan(first_design)), [], second) else panic("not one")
  expect bloom.spread(ticks_a_throw + closed - 10) == 0.0
  expect bloom.spread(ticks_a_throw + closed + 10) > 0.0
  expect bloom.spread(2 * ticks_a_throw - 1) == 1.0
}

test "a space that the throw borders twice isn't closed until the second time" {
  // The first throw arches up through the last, which leaves and comes back to the space above.
  first = Throw {
    number: 0,
    thrower: :ama,
    catcher: :kofi,
    curve: Curve { west: 175, east: 175, sag: -100 },
  }

  roof = Throw { ..first, number: 1, curve: Curve { west: 100, east: 100, sag: -100 } }
  last = Throw { ..first, number: 2, curve: Curve { west: 100, east: 100, sag: 0 } }
  closing = blooms(patches([first, roof, last], DyePlan(first_design)), [], last)
  expect closing.map(bloom => bloom.closes_at) == [539 * 6000 / 720, 719 * 6000 / 720]
}

fn expect_every_change_blooms(design: Design, number: Size) {
  (laid, plan) = (throws(design, 0, number + 1), DyePlan(design))
  (dyed, next) = (patches(laid[..number], plan), patches(laid, plan))
  blooming = blooms(next, dyed, laid[number])
  expect blooming.map(bloom => bloom.patch) == next.filter(patch => not dyed.has(patch))
  for bloom in blooming {
    // The shuttle is beside the space as its dye starts, and the dye is done by the next throw.
    x = along(laid[number], flown(bloom.closes_at)).x
    expect F64(bloom.patch.space.west() - 1) < x < F64(bloom.patch.space.east() + 1)
    expect bloom.spread(bloom.closes_at) == 0.0 and bloom.spread(ticks_a_throw - 1) == 1.0
  }
}

test "a throw blooms in each space that it makes, and in no other" (design: Design, number: u8) {
  expect_every_change_blooms(design, 23 - number % 24)
}

test "that holds when it slips between two columns, and so is no side of the space" {
  // The first nips the tip off a dyed space, and the second closes off a sliver.
  (saved, number) = each(
    ("ama.10.21.lob-kofi.18.20-bisi.19.14-tunde.14.22-nia.11.13-sefu.14.15-2-hibiscus", 18),
    ("ama.15.14.lob-sefu.12.18-nia.12.16.lob-tunde.17.22-bisi.15.16-kofi.19.15-4-market", 12),
  )
  expect_every_change_blooms(design_of(saved), number)
}
