import ./helpers { design_of, own_colors, watchers }

test "every design comes back from its link" (
  habits: [Habit; 6],
  rounds: Rounds,
  palette: Palette,
  fillings: Fillings,
  aims: List<(Weaver, Weaver)>,
) {
  var design = Design { habits, rounds, palette, fillings }
  for (thrower, catcher) in aims { design.route.aim(thrower, catcher) }

  expect decode(encode(design)) == design
}

test "a damaged link is refused" {
  good = "ama.10.18-sefu.14.12.lob-bisi.16.8-tunde.10.16-nia.12.20-kofi.16.4-2-market"
  (from, to) = each(
    ("sefu", "kofi"),
    ("sefu", "nia"),
    ("14", "21"),
    ("18", "25"),
    ("-2-", "-5-"),
    ("market", "mar"),
    ("lob", "x"),
    (".8", ""),
    ("-market", ""),
  )
  expect decode(good) is not none and decode(good.replace(from, to)) is none
}

test "each of the twelve routes is read as it's written" {
  var routes = 0
  for west in [["bisi", "nia"], ["nia", "bisi"]] {
    for first in Weaver.ama.partners() {
      for second in Weaver.ama.partners().filter(it => it != first) {
        third = Weaver.ama.partners().filter(it => it != first and it != second)[0]
        names = ["ama", first.name, west[0], second.name, west[1], third.name]
        design = design_of("{names.join(".10.0-")}.10.0-2-market")
        expect design.route.turns.map(weaver => weaver.name).join(" ") == names.join(" ")
        routes += 1
      }
    }
  }

  expect routes == 12
}

test "every notch of the sliders is read, and goes to the weaver who's named" {
  (lobs, ending) = each((false, ""), (true, ".lob"))
  for stroll in 10..=20 {
    for slack in 0..=24 {
      turns = "ama.10.0-sefu.{stroll}.{slack}{ending}-bisi.10.0-tunde.10.0-nia.10.0-kofi.10.0"
      design = design_of("{turns}-4-vat")
      expect design.habit(:sefu) == Habit { stroll, slack, lobs }
    }
  }
}

test "a palette with no name is read as its dyes, its ink and its ground" {
  palette = design_of("{watchers}-{own_colors}").palette
  expect [palette.color(1), palette.color(5), palette.ink, palette.ground].map(it => it.hex())
    == ["#0b5d3b", "#f6cf6e", "#100f35", "#f3e7cd"]
}

test "a link is refused if its colors would be, or if they're damaged" {
  (from, to) = each(
    ("0b5d3b", "3049b8"),
    ("222a80.0b5d3b", "f6cf6e.0b5d3b"),
    ("100f35", "424242"),
    ("0b5d3b", "abc"),
    ("0b5d3b", "teal.0b5d3b"),
    (".f3e7cd", ""),
    ("f3e7cd", "f3e7cd.f3e7cd"),
  )
  expect decode("{watchers}-{own_colors.replace(from, to)}") is none
}

test "fewer dyes are a number before the colors, and the unused ones may match" {
  text = "{watchers}-3.222a80.0b5d3b.3049b8.3049b8.222a80.222a80.100f35.f3e7cd"
  design = design_of(text)
  expect design.palette.in_use == 3 and design.palette.dyes[5].hex() == "#222a80"
}

test "a link is refused if its number of dyes would be, or is spelled another way" {
  expect decode("{watchers}-4.{own_colors}") is not none
  expect decode("{watchers}-{each("5", "6", "1", "7", "04", "+4", "", "4.4")}.{own_colors}") is none
  expect decode("{watchers}-4.market") is none
}

test "each choice of fillings has a link, and the first ones add nothing to it" {
  plainest = "{watchers}-{each("market", own_colors)}"
  var design = design_of(plainest)
  [eyes, scales, leaves] =
    [each(0..4), each(0..4), each(0..4)].map(at => Filling.all[at]) else panic("there are three")
  design.fillings.chosen = [eyes, scales, leaves]
  ending = "-{eyes.name}.{scales.name}.{leaves.name}".replace("-iris.spots.veins", "")
  expect encode(design) == plainest + ending and decode(plainest + ending) == design
}

test "a link with damaged fillings is refused" {
  ending = each("", "veins.plain", "veins.plain.stars", "veins.x.plain.iris", "veins.plain.iris-x")
  expect decode("{watchers}-market-{ending}") is none
}
