// The design that's being worked on, its history, and its place in the address.
import router
import extra/undo { History }
import widgets/toasts
import ./color { Color }
import ./design { Design, Habit, Rounds }
import ./fillings { Filling }
import ./link
import ./palettes { Palette, Pot }
import ./patterns { first_design }
import ./repeat { one_repeat }
import ./spaces { Shape }
import ./weavers { Route, Weaver }

pub var design = linked_design() else first_design

// This lags behind during a drag or an entry, so that the whole of it is one step to undo.
pub var settled = @design
var history = History<Design>.new()

pub live can_undo = @history.can_undo() or @design != @settled
pub live can_redo = @history.can_redo() and @design == @settled

// The shape of each closed space in one repeat.
pub live shapes = one_repeat(@design).map(patch => patch.space.shape())

fn linked_design() -> Design? { link.decode(try router.query("cloth")) }

task report_damaged_link {
  if router.query("cloth") is not none and linked_design() is none {
    toasts.show("That link is frayed, so here's another cloth.", kind: :warning)
  }
}

// Shows a change at once, as part of a step that `settle` will end.
pub fn adjust(weaver: Weaver, habit: Habit) { @design.habit(weaver) = habit }

// The same for a color, and returns whether it was taken. Typing or picking tries one color after
// another, and may end on any of them. So if one is refused, or is none, the palette goes back to
// what it was before the step, and doesn't keep a color that was only passed on the way.
pub fn try_color(pot: Pot, shade: Color?) -> Bool {
  mixed = if shade is some(chosen) { @settled.palette.mixed(pot, chosen) } else { none }
  @design.palette = mixed else @settled.palette
  mixed is not none
}

pub fn settle() {
  if @design == @settled { return }
  @history.record(@settled)
  keep()
}

fn keep() {
  @settled = @design
  put_in_address()
  announce.stop()
}

pub fn query() -> Href { "?cloth={link.encode(@design)}" }

// The address lags after a burst of changes, so never read the design back from it.
pub fn put_in_address() { router.replace(query()) }

pub fn undo() {
  settle()
  @history.undo(edit @design)
  keep()
}

pub fn redo() {
  settle()
  @history.redo(edit @design)
  keep()
}

pub fn choose(chosen: Design) {
  settle()
  @design = chosen
  settle()
}

pub fn aim(thrower: Weaver, catcher: Weaver) {
  var changed = copy @design
  changed.route.aim(thrower, catcher)
  others = changed.route.others_redirected(@design.route, thrower)
  choose(changed)
  if not others.is_empty() { announce(new_throws(changed.route, others)) }
}

fn new_throws(route: Route, throwers: [Weaver]) -> Text {
  var sentence = ""
  for at, thrower in throwers {
    if at > 0 {
      sentence.add(if at == throwers.size - 1 { ", and " } else { ", " })
    }

    verb = if at == 0 { "now throws to" } else { "to" }
    sentence.add("{thrower.title} {verb} {route.catcher(thrower).title}")
  }

  "{sentence}."
}

// The next step stops this, which takes the toast away, so it never tells of an old route.
action announce(news: Text) {
  restart if running

  if await toasts.show_with_button(news, "Change back") { undo() }
}

pub fn surprise() {
  choose(patterns.surprise(Random.below(1_000_000_000), @design))
}

pub fn set_rounds(rounds: Rounds) { choose(Design { ..@design, rounds }) }

pub fn set_palette(palette: Palette) { choose(Design { ..@design, palette }) }

pub fn turn_dyes() { set_palette(@design.palette.turned()) }

pub fn set_filling(shape: Shape, filling: Filling) {
  var changed = copy @design
  changed.fillings.in_shape(shape) = filling
  choose(changed)
}
