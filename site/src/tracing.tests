import ./design { Design, Habit }
import ./helpers { design_of }
import ./patterns { first_design }
import ./thread { throws }

test "a pointer that runs along a throw is never drawn off it" (design: Design, number: u8) {
  trail = Trail { throws: throws(design, 0, 18) }
  throw = trail.throws[number % 18]
  var held = Spot { number: throw.number, share: 0.0 }
  for step in 0..=50 {
    held = trail.follow(along(throw, F64(step) / 50.0).plus(0.0, 5.0), held) else panic("let go")
    expect held.number == throw.number and held.share.is_near(F64(step) / 50.0, 0.01)
  }
}

// The throws that a pointer holds in turn, as it runs from one end of the thread to the other.
// It moves along each in this many steps, and keeps this far below it.
fn visits(
  trail: Trail,
  is_backward: Bool = false,
  steps: Int = 100,
  below: F64 = 0.0,
) -> List<Int> {
  var way = trail.throws.flat_map(throw => {
    List.filled_by(steps, step => Spot { number: throw.number, share: F64(step) / F64(steps) })
  })

  if is_backward { way.reverse() }
  var held = way[0], visited = List<Int>()
  for spot in way {
    point = along(trail.throws[spot.number], spot.share).plus(0.0, below)
    held = trail.follow(point, held) else panic("let go")
    if visited.last() != held.number { visited.push(held.number) }
  }

  visited
}

const in_order = List.filled_by(30, number => number)

test "a pointer goes round the pegs, through every throw in order" {
  expect visits(Trail { throws: throws(first_design, 0, 30) }) == in_order
}

test "it does where a throw goes back right beside the one before" {
  surprise = "ama.18.17.lob-sefu.13.15-nia.15.14-kofi.20.8.lob-bisi.10.5-tunde.19.7-4-market"
  design = design_of(surprise)
  expect visits(Trail { throws: throws(design, 0, 30) }) == in_order
}

test "it does in any design, either way, for a careful hand or a hasty one" (design: Design) {
  // Throws often run together when everyone leaves the same slack.
  var alike = copy design
  for edit habit in alike.habits { habit = Habit { ..design.habits[0], stroll: habit.stroll } }

  for woven in [design, alike] {
    trail = Trail { throws: throws(woven, 0, 30) }
    for (steps, below) in [(100, 0.0), (60, -5.0), (10, 5.0)] {
      expect visits(trail, steps: steps, below: below) == in_order
      expect visits(trail, is_backward: true, steps: steps, below: below) == in_order.reversed()
    }
  }
}

test "a pointer that turns back at a peg has its own throw again, once the two have parted" (
  design: Design,
  number: u8,
) {
  trail = Trail { throws: throws(design, 0, 18) }
  throw = trail.throws[number % 18]
  var held = Spot { number: throw.number, share: 0.0 }
  for step in -50..50 {
    point = along(throw, 1.0 - F64(step.abs()) / 50.0)
    held = trail.follow(point, held) else panic("let go")
    joined = trail.throws.filter(other => (other.number - throw.number).abs() == 1)
    expect held.number == throw.number
      or joined.any(other => trail.nearest_on(other, point).1 <= grip)
  }
}

test "thread that hasn't been laid can't be held" {
  trail = Trail { throws: throws(first_design, 0, 1), last_share: 0.5 }
  start = Spot { number: 0, share: 0.0 }
  expect trail.follow(along(trail.throws[0], 0.4), none) is not none
  expect trail.follow(along(trail.throws[0], 0.6), none) is none
  expect trail.slide(start, 1.0) == Spot { number: 0, share: 0.5 }
  expect trail.slide(start, -1.0) == start
  expect Trail { throws: [] }.slide(start, 1.0) is none
}

test "a pointer can pick up any throw, and gets the spot that it's on" (
  design: Design,
  number: u8,
) {
  trail = Trail { throws: throws(design, 0, 72) }
  for step in 0..=20 {
    point = along(trail.throws[number % 72], F64(step) / 20.0)
    spot = trail.follow(point, none) else panic("it found no thread")
    expect trail.has(spot)
      and along(trail.throws[spot.number], spot.share).distance_to(point) < 0.01
  }
}

test "wherever the thread is held, the lit round leaves all six pairs of hands" (design: Design) {
  trail = Trail { throws: throws(design, 0, 14), last_share: 0.5 }
  for number in 0..14 {
    lit = trail.round_about(Spot { number, share: 0.25 })
    expect Set.of(lit.map(it => it.0.thrower)).size == 6 and lit.any(it => it.0.number == number)
    expect lit.all(it => it.1 == if it.0.number == 13 { 0.5 } else { 1.0 })
  }
}
