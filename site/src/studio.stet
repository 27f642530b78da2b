// The design that's being worked on.
import ./design { Design, Habit, Rounds }
import ./palettes { Palette }
import ./patterns { first_design }
import ./weavers { Weaver }

pub var design = first_design

pub fn choose(chosen: Design) { @design = chosen }

pub fn set_habit(weaver: Weaver, habit: Habit) {
  var changed = copy @design
  changed.habit(weaver) = habit
  choose(changed)
}

pub fn aim(thrower: Weaver, catcher: Weaver) {
  var changed = copy @design
  changed.route.aim(thrower, catcher)
  choose(changed)
}

pub fn set_rounds(rounds: Rounds) { choose(Design { ..@design, rounds }) }

pub fn set_palette(palette: Palette) { choose(Design { ..@design, palette }) }
