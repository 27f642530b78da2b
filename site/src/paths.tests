import ./spaces { closed_spaces }

const over = Throw {
  number: 0,
  thrower: :ama,
  catcher: :kofi,
  curve: Curve { west: 0, east: 40, sag: 100 },
}

const back = Throw {
  number: 1,
  thrower: :kofi,
  catcher: :bisi,
  curve: Curve { west: 0, east: 40, sag: 0 },
}

test "the thread is one stroke, which ends at the shuttle" {
  expect thread_path([]) == ""
  expect thread_path([over, back]) == "M0.0 0.0Q360.0 220.0 720.0 40.0Q360.0 20.0 0.0 0.0"
  expect thread_path([over], last_share: 0.5) == "M0.0 0.0Q180.0 110.0 360.0 120.0"
  expect thread_path([over, back], last_share: 0.25).ends_with("Q630.0 35.0 540.0 30.0")
}

test "an outline goes out along the top and back along the bottom" {
  eye = closed_spaces([over, back])[0]
  expect outline(eye) == "M0.5 0.0Q360.0 20.0 719.5 40.0L719.5 40.2Q360.0 219.7 0.5 0.3Z"
}
