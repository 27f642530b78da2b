// Everything on the cloth is a plain path, since programs differ over filters and masks.
import ./color { Color }
import ./palettes { Palette, cotton }

pub data Mark { path: Text, fill: Color? = none, stroke: Color? = none, width: F64 = 0.0 }

// The thread has a dark edge, so that it shows against any dye.
pub fn thread_marks(path: Str, palette: Palette) -> List<Mark> {
  [Mark { path, stroke: palette.ink, width: 5.0 }, Mark { path, stroke: cotton, width: 1.8 }]
}
