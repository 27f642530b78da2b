// What someone has entered for a color, and what became of it. Typing or picking tries it on the
// cloth at once, and the caller settles the step once it's finished.
import ./color { Color }
import ./palettes { Palette, Pot, least_ink_contrast }
import ./studio

pub type Entry =
  // Nothing is being typed, so the field shows the palette's color.
  | idle
  // It isn't six hex digits, but more may be coming.
  | incomplete(text: Text)
  // The cloth shows it already.
  | taken(text: Text)
  // The field keeps it, so that it can be corrected.
  | refused(text: Text, why: Text)
  // It came from the picker, so the field has nothing to keep.
  | refused_pick(why: Text)

pub fn type_color(pot: Pot, text: Str) -> Entry {
  shade = Color.parse(text.trim())
  if studio.try_color(pot, shade) { return :taken(text) }
  refused = shade else return :incomplete(text)
  :refused(text, why_refused(studio.design.palette, pot, refused))
}

pub fn pick_color(pot: Pot, text: Str) -> Entry {
  if type_color(pot, text) is :refused(_, why) { :refused_pick(why) } else { :idle }
}

// What it becomes at Enter, or when its field is left. `hex` is the color that its pot has.
pub fn Entry.finished(self, hex: Str) -> Entry {
  match self {
    :incomplete(text) => :refused(text, "Use six hex digits, such as {hex}.")
    :taken(_) => :idle
    :idle | :refused(_, _) | :refused_pick(_) => self
  }
}

pub table Entry.typed(self) -> Text? {
  :incomplete(text) or :taken(text) or :refused(text, _) => text
  :idle or :refused_pick(_)                              => none
}

pub table Entry.refusal(self) -> Text {
  :refused(_, why) or :refused_pick(why) => why
  :idle or :incomplete(_) or :taken(_)   => ""
}

fn why_refused(palette: Palette, pot: Pot, shade: Color) -> Text {
  match pot {
    :dye(vat) => {
      same = palette.neighbors_colored(vat, shade).map(neighbor => "{neighbor + 1}")
      whom = if same.size == 1 { "neighbor, dye" } else { "neighbors, dyes" }
      "That matches its {whom} {same.join(" and ")}."
    }
    :ink => "Too pale. Ink needs {least_ink_contrast}:1 contrast with cotton."
    :ground => panic("the ground can be any color")
  }
}
