// Everything on the cloth is a plain path, since programs differ over filters and masks.
import ./color { Color }
import ./palettes { Palette, cotton, is_paid_for }

pub data Mark { path: Text, fill: Color? = none, stroke: Color? = none, width: F64 = 0.0 }

pub spec fn keeps_to(mark: Mark, palette: Palette) -> Bool {
  (if mark.fill is some(fill) { is_paid_for(fill, palette) })
    and (if mark.stroke is some(stroke) { is_paid_for(stroke, palette) })
}

// The thread has a dark edge, so that it shows against any dye.
pub fn thread_marks(path: Str, palette: Palette) -> List<Mark> {
  claim every mark in result { keeps_to(mark, palette) }

  [Mark { path, stroke: palette.ink, width: 5.0 }, Mark { path, stroke: cotton, width: 1.8 }]
}
