// A finger lands where the slider, which is at 18, offers 3.
fn landed(is_gliding: Bool = false) -> Touch {
  var touch = Touch(1, 100.0, 100.0, 18, is_gliding)
  expect touch.offer(3) is none
  touch
}

test "a tap sets the slider when it's lifted, and a brake doesn't" {
  var tap = landed(), brake = landed(is_gliding: true)
  expect tap.lift() == 3 and brake.lift() is none
}

test "either is a drag once it has gone 16 pixels along, and then each offer is taken" {
  var touch = landed(is_gliding: each(false, true))
  expect touch.move_to(115.0, 100.0) is none and touch.move_to(130.0, 130.0) is none
  expect touch.move_to(116.0, 100.0) == 3
  expect touch.offer(18) == 18 and touch.offer(5) == 5 and touch.lift() is none
}

test "a drag that turns into a scroll is put back, and one that's interrupted is kept" {
  (y, wanted) = each((20.0, some(18)), (100.0, none))
  var touch = landed()
  expect touch.move_to(130.0, 100.0) == 3 and touch.move_to(130.0, y) is none
  expect touch.cancel() == wanted
}

test "a finger that scrolls sets nothing, wherever it goes afterward" {
  var touch = landed()
  expect touch.cancel() is none
  expect touch.offer(9) is none and touch.move_to(200.0, 100.0) is none and touch.lift() is none
}
