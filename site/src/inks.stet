// The colors that a space's marks are printed in, which have to show against its dye.
import ./color { Color, contrast }
import ./dye { Vat }
import ./palettes { Palette, cotton, is_paid_for }

// The accent is for broad shapes, and `fine` for crackle and dotted lines.
pub data Inks { accent: Color, fine: Color, rays: Color, darkest: Color }

pub fn inks_on(palette: Palette, vat: Vat) -> Inks {
  // No mark is lost against its dye, whatever the palette.
  claim contrast(result.fine, palette.color(vat)).is_at_least(3)
  claim contrast(result.accent, palette.color(vat)).is_at_least(2)
  claim is_paid_for(result.accent, palette) and is_paid_for(result.fine, palette)
  claim is_paid_for(result.rays, palette) and result.darkest == palette.ink

  (dye, across) = (palette.color(vat), palette.color(vat + palette.in_use / 2))
  fine = if contrast(cotton, dye).exceeds(contrast(palette.ink, dye)) {
    cotton
  } else {
    palette.ink
  }

  accent = if contrast(across, dye).is_at_least(2) { across } else { fine }
  rays = if accent.brightness() < dye.brightness() { accent } else { dye }
  Inks { accent, fine, rays, darkest: palette.ink }
}
