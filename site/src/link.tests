test "every design comes back from its link" (
  habits: [Habit; 6],
  rounds: Rounds,
  palette: Palette,
  aims: List<(Weaver, Weaver)>,
) {
  var design = Design { habits, rounds, palette }
  for (thrower, catcher) in aims { design.route.aim(thrower, catcher) }

  expect decode(encode(design)) == design
}

test "a damaged link is refused" {
  good = "ama.10.18-sefu.14.12.lob-bisi.16.8-tunde.10.16-nia.12.20-kofi.16.4-2-market"
  (from, to) = each(
    ("sefu", "kofi"),
    ("sefu", "nia"),
    ("14", "21"),
    ("18", "25"),
    ("-2-", "-5-"),
    ("market", "mar"),
    ("lob", "x"),
    (".8", ""),
    ("-market", ""),
  )
  expect decode(good) is not none and decode(good.replace(from, to)) is none
}
