// A design as text for an address, such as "ama.10.18-kofi.14.12.lob-…-2-market". The weavers are
// in the order of their turns, and are followed by the rounds and the palette. A palette with no
// name is written as its dyes, its ink and its ground, as in "222a80.7fd6c2.….100f35". If fewer
// than six dyes are in use, their number goes before those, as in "3.222a80.…". Fillings come last,
// as in "-veins.plain.iris", unless they're the ones that a design starts with.
import ./color { Color }
import ./design { Design, Habit, Rounds, Slack, Stroll }
import ./dye { RingSize }
import ./fillings { Filling, Fillings }
import ./palettes { NamedPalette, Palette }
import ./weavers { Weaver }

pub fn encode(design: Design) -> Text {
  turns = design.route.turns.map(weaver => {
    habit = design.habit(weaver)
    "{weaver.name}.{habit.stroll}.{habit.slack}{if habit.lobs { ".lob" } else { "" }}"
  })

  start = "{turns.join("-")}-{design.rounds}-{encode_palette(design.palette)}"
  if design.fillings == Fillings {} { return start }
  "{start}-{design.fillings.chosen.map(filling => filling.name).join(".")}"
}

fn encode_palette(palette: Palette) -> Text {
  if palette.named() is some(named) { return named.name }
  in_use = if palette.in_use < 6 { "{palette.in_use}." } else { "" }
  dyes = palette.dyes.map(dye => dye.digits()).join(".")
  "{in_use}{dyes}.{palette.ink.digits()}.{palette.ground.digits()}"
}

pub fn decode(text: Str) -> Design? {
  // Anyone can put anything in an address.
  claim never panics
  claim if result is some(found) { encode(found) == text }

  parts = text.split('-').list()
  if parts.size < 8 { return none }
  var design = Design {
    habits: [Habit { stroll: 10, slack: 0 }; 6],
    rounds: try Rounds.of(try parts[6].to_int()),
    palette: try decode_palette(parts[7]),
    fillings: if parts.size > 8 { try decode_fillings(parts[8]) } else { Fillings {} },
  }

  for turn in 0..6 {
    (weaver, habit) = try decode_turn(parts[turn])
    design.habit(weaver) = habit
    if turn > 0 { design.route.aim(design.route.thrower(turn - 1), weaver) }
  }

  // This refuses a route that names someone twice or doesn't cross the canyon, and any stray word.
  if encode(design) == text { design } else { none }
}

fn decode_turn(text: Str) -> (Weaver, Habit)? {
  words = text.split('.').list()
  [name, stroll, slack, ..] = words else return none
  habit = Habit {
    stroll: try Stroll.of(try stroll.to_int()),
    slack: try Slack.of(try slack.to_int()),
    lobs: words.size > 3,
  }

  (try Weaver.from_name(name), habit)
}

fn decode_palette(text: Str) -> Palette? {
  if NamedPalette.from_name(text) is some(named) { return named.palette() }
  words = text.split('.').list()
  in_use = if words.size > 8 { try RingSize.of(try words[0].to_int()) } else { 6 }
  found = words.filter_map(word => Color.parse(word))
  [one, two, three, four, five, six, ink, ground] = found else return none
  Palette.of([one, two, three, four, five, six], in_use, ink, ground)
}

fn decode_fillings(text: Str) -> Fillings? {
  found = text.split('.').list().filter_map(word => Filling.from_name(word))
  [eyes, scales, leaves] = found else return none
  Fillings { chosen: [eyes, scales, leaves] }
}
