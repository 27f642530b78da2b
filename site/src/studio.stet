// The design that's being worked on, its history, and its place in the address.
import router
import extra/undo { History }
import widgets/toasts
import ./design { Design, Habit, Rounds }
import ./link
import ./palettes { Palette }
import ./patterns { first_design }
import ./repeat { one_repeat }
import ./weavers { Weaver }

pub var design = linked_design() else first_design

// This lags behind while a slider is held, so that a whole drag is one step to undo.
var settled = @design
var history = History<Design>.new()

pub live can_undo = @history.can_undo() or @design != @settled
pub live can_redo = @history.can_redo() and @design == @settled

// The shape of each closed space in one repeat.
pub live shapes = one_repeat(@design).map(patch => patch.space.shape())

fn linked_design() -> Design? { link.decode(try router.query("cloth")) }

task report_damaged_link {
  if router.query("cloth") is not none and linked_design() is none {
    toasts.show("That link is frayed, so here's another cloth.", kind: :warning)
  }
}

// Shows a change at once, as part of a step that `settle` will end.
pub fn adjust(weaver: Weaver, habit: Habit) { @design.habit(weaver) = habit }

pub fn settle() {
  if @design == @settled { return }
  @history.record(@settled)
  keep()
}

fn keep() {
  @settled = @design
  put_in_address()
}

pub fn put_in_address() { router.replace("?cloth={link.encode(@design)}") }

pub fn undo() {
  settle()
  @history.undo(edit @design)
  keep()
}

pub fn redo() {
  settle()
  @history.redo(edit @design)
  keep()
}

pub fn choose(chosen: Design) {
  settle()
  @design = chosen
  settle()
}

pub fn aim(thrower: Weaver, catcher: Weaver) {
  var changed = copy @design
  changed.route.aim(thrower, catcher)
  choose(changed)
}

pub fn surprise() {
  choose(patterns.surprise(Random.below(1_000_000_000), @design.palette))
}

pub fn set_rounds(rounds: Rounds) { choose(Design { ..@design, rounds }) }

pub fn set_palette(palette: Palette) { choose(Design { ..@design, palette }) }
