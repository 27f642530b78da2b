// A design as text for an address, such as "ama.10.18-kofi.14.12.lob-…-2-market". The weavers are
// in the order of their turns, and are followed by the rounds and the palette.
import ./design { Design, Habit, Rounds, Slack, Stroll }
import ./palettes { Palette }
import ./weavers { Weaver }

pub fn encode(design: Design) -> Text {
  turns = design.route.turns.map(weaver => {
    habit = design.habit(weaver)
    "{weaver.name}.{habit.stroll}.{habit.slack}{if habit.lobs { ".lob" } else { "" }}"
  })

  "{turns.join("-")}-{design.rounds}-{design.palette.name}"
}

pub fn decode(text: Str) -> Design? {
  // Anyone can put anything in an address.
  claim never panics
  claim if result is some(found) { encode(found) == text }

  parts = text.split('-').list()
  if parts.size != 8 { return none }
  var design = Design {
    habits: [Habit { stroll: 10, slack: 0 }; 6],
    rounds: try Rounds.of(try parts[6].to_int()),
    palette: try Palette.from_name(parts[7]),
  }

  for turn in 0..6 {
    (weaver, habit) = try decode_turn(parts[turn])
    design.habit(weaver) = habit
    if turn > 0 { design.route.aim(design.route.thrower(turn - 1), weaver) }
  }

  // This refuses a route that names someone twice, or doesn't cross the canyon.
  if encode(design) == text { design } else { none }
}

fn decode_turn(text: Str) -> (Weaver, Habit)? {
  words = text.split('.').list()
  [name, stroll, slack, ..] = words else return none
  habit = Habit {
    stroll: try Stroll.of(try stroll.to_int()),
    slack: try Slack.of(try slack.to_int()),
    lobs: words.size > 3,
  }

  (try Weaver.from_name(name), habit)
}
