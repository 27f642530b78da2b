import ./dye { Vat }

// Where the wax kept every dye out.
pub const cotton: Literal = "#fbf0d9"

// The ink is the first and darkest printing, which seeps into the wax's cracks.
pub table Palette | title: Str   | ink: Literal {
  market          | "Market day" | "#100f35"
  vat             | "Indigo vat" | "#080f2e"
  harmattan       | "Harmattan"  | "#25101c"
  hibiscus        | "Hibiscus"   | "#0a1c2b"
}

// Dark and bright take turns.
table dyes(palette: Palette) -> [Literal; 6] {
  :market    => ["#222a80", "#e9a114", "#3049b8", "#f2247f", "#222a80", "#f6cf6e"]
  :vat       => ["#16246b", "#a9c6ee", "#2449a6", "#f3e7cd", "#16246b", "#f2247f"]
  :harmattan => ["#27245f", "#e9a114", "#a3341b", "#f6d995", "#5e1d2d", "#ee7622"]
  :hibiscus  => ["#086559", "#f2247f", "#222a80", "#ffb3c7", "#8c0f4d", "#e9b21c"]
}

pub fn Palette.color(self, vat: Vat) -> Literal { dyes(self)[vat] }

pub fn is_dark(vat: Vat) -> Bool { vat % 2 == 0 }

// The dye across the ring, which is bright on a dark one, and dark on a bright one.
pub fn Palette.accent(self, vat: Vat) -> Literal { @color((vat + 3) % 6) }

// Each vat's dye differs from the next one's, and from its own accent.
claim every palette: Palette {
  every vat in 0..6 {
    palette.color(vat) != palette.color((vat + 1) % 6) and palette.color(vat) != palette.accent(vat)
  }
}
