// Designs to start from.
import random
import ./design { Design, Habit, Slack, Stroll, least_stroll, most_slack, most_stroll }
import ./palettes { NamedPalette }
import ./weavers { Weaver }

fn hang(stroll: Stroll, slack: Slack) -> Habit { Habit { stroll, slack } }

fn lob(stroll: Stroll, slack: Slack) -> Habit { Habit { stroll, slack, lobs: true } }

pub const first_design = Design {
  habits: [hang(10, 18), lob(14, 12), hang(16, 8), lob(10, 16), hang(12, 20), hang(16, 4)],
}

pub data Pattern { key title: Text, design: Design }

pub const samples: List<Pattern> = [
  Pattern { title: "Watchers", design: first_design },
  Pattern {
    title: "Shoal",
    design: Design {
      habits: [hang(14, 12), lob(15, 13), hang(18, 14), lob(20, 24), hang(14, 9), lob(17, 22)],
      palette: NamedPalette.vat.palette(),
    },
  },
  Pattern {
    title: "Canoes",
    design: Design {
      habits: [hang(12, 18), hang(14, 4), hang(15, 24), hang(13, 0), hang(18, 18), hang(20, 4)],
      palette: NamedPalette.harmattan.palette(),
    },
  },
  Pattern {
    title: "Palms",
    design: Design {
      habits: [lob(10, 21), hang(18, 20), hang(19, 14), hang(14, 22), hang(11, 13), hang(14, 15)],
      palette: NamedPalette.hibiscus.palette(),
    },
  },
  Pattern {
    title: "Cowries",
    design: Design {
      habits: [hang(10, 14), lob(10, 14), hang(10, 14), lob(10, 14), hang(10, 14), lob(10, 14)],
      palette: NamedPalette.vat.palette(),
    },
  },
  Pattern {
    title: "Carnival",
    design: Design {
      habits: [hang(10, 21), lob(14, 10), lob(18, 4), hang(17, 17), hang(20, 17), lob(11, 23)],
      rounds: 4,
    },
  },
]

// It keeps the palette and the fillings of the design before it.
pub fn surprise(seed: Int, before: Design) -> Design {
  var rng = random.new(seed)
  var design = Design {
    ..first_design,
    rounds: rng.between(2, 4),
    palette: before.palette,
    fillings: before.fillings,
  }

  for weaver in Weaver.all {
    design.habit(weaver) = hang(rng.between(least_stroll, most_stroll), rng.between(5, most_slack))
    design.route.aim(weaver, weaver.partners()[rng.below(3)])
  }

  // Throws that all hang the same way seldom cross, and leave the cloth full of holes.
  for weaver in rng.sample(Weaver.all, rng.between(2, 3)) { design.habit(weaver).lobs = true }

  design
}
