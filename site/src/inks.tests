import ./color { rgb }
import ./dye { RingSize }
import ./palettes { NamedPalette }
import ./plain_color { plain_contrast, plain_luminance }

test "the named palettes have the marks that they had when dark and bright went by turns" {
  (palette, vat) = (NamedPalette.all[each(0..4)].palette(), each(0..6))
  accent = palette.color((vat + 3) % 6)
  (fine, rays) = if vat % 2 == 0 { (cotton, palette.color(vat)) } else { (palette.ink, accent) }
  expect inks_on(palette, vat) == Inks { accent, fine, rays, darkest: palette.ink }
}

table places_on(in_use: RingSize) -> Int {
  2 or 3 => 1
  4 or 5 => 2
  else   => 3
}

fn expect_plain_rules(palette: Palette, vat: Vat) {
  across = palette.dyes[(vat + places_on(palette.in_use)) % palette.in_use]
  (dye, ink) = (palette.dyes[vat], palette.ink)
  inks = inks_on(palette, vat)
  prefers_ink = plain_contrast(ink, dye) >= plain_contrast(cotton, dye)
  expect inks.fine == if prefers_ink { ink } else { cotton }
  expect inks.accent == if plain_contrast(across, dye) < 2.0 { inks.fine } else { across }
  expect inks.rays == [dye, inks.accent].min_by(plain_luminance)
  expect plain_contrast(inks.fine, dye) >= 3.0 and plain_contrast(inks.accent, dye) >= 2.0
}

test "any palette's marks follow the rules, by WCAG's own formulas" (palette: Palette) {
  for vat in 0..palette.in_use { expect_plain_rules(palette, vat) }
}

test "they do on every gray, with the palest ink that's allowed" {
  var dyes = NamedPalette.market.palette().dyes
  for gray in 0..=255 {
    dyes[0] = rgb(u32(gray * 0x010101))
    expect_plain_rules(Palette.of(dyes, 6, rgb(0x3e4053), cotton) else panic("it was refused"), 0)
  }
}
