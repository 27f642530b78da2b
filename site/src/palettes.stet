// The eight colors of a cloth, and the rules for changing them.
import ./color { Color, contrast, rgb }
import ./dye { RingSize, Vat }

// Where the wax kept every dye out.
pub const cotton = rgb(0xfbf0d9)

pub const least_ink_contrast = 9

// The first `in_use` dyes make the ring, and the rest are only kept. The ink is the first and
// darkest printing, which seeps into the wax's cracks. The ground shows in the export, where the
// canyon did.
pub type Palette {
  pub readonly dyes: [Color; 6],
  pub readonly in_use: RingSize,
  pub readonly ink: Color,
  pub readonly ground: Color,
}
  // Dyes that are next to each other in the ring differ.
  claim every vat in 0..@in_use { @dyes[vat] != @dyes[(vat + 1) % @in_use] }
  claim contrast(@ink, cotton).is_at_least(9)

pub table NamedPalette | title: Str   | ink: u32 {
  market               | "Market day" | 0x100f35
  vat                  | "Indigo vat" | 0x080f2e
  harmattan            | "Harmattan"  | 0x25101c
  hibiscus             | "Hibiscus"   | 0x0a1c2b
}

// Dark and bright take turns.
table dyes_of(named: NamedPalette) -> [u32; 6] {
  :market    => [0x222a80, 0xe9a114, 0x3049b8, 0xf2247f, 0x222a80, 0xf6cf6e]
  :vat       => [0x16246b, 0xa9c6ee, 0x2449a6, 0xf3e7cd, 0x16246b, 0xf2247f]
  :harmattan => [0x27245f, 0xe9a114, 0xa3341b, 0xf6d995, 0x5e1d2d, 0xee7622]
  :hibiscus  => [0x086559, 0xf2247f, 0x222a80, 0xffb3c7, 0x8c0f4d, 0xe9b21c]
}

pub fn NamedPalette.palette(self) -> Palette {
  claim result.in_use == 6

  var dyes = [cotton; 6]
  for vat in 0..6 { dyes[vat] = rgb(dyes_of(self)[vat]) }

  Palette { dyes, in_use: 6, ink: rgb(@ink), ground: rgb(@ink) }
}

pub fn Palette.named(self) -> NamedPalette? {
  claim every named: NamedPalette { (result == named) == (named.palette() == self) }

  NamedPalette.all.first_where(named => named.palette() == self)
}

// The dye that's this many places round the ring from the first, so never one that's unused.
pub fn Palette.color(self, places: Size) -> Color {
  claim if places < @in_use { result == @dyes[places] }

  @dyes[places % @in_use]
}

// Whether a color is one that the printer is being paid for, apart from the ground.
pub spec fn is_paid_for(shade: Color, palette: Palette) -> Bool {
  shade == cotton
    or shade == palette.ink
    or any vat in 0..palette.in_use { shade == palette.dyes[vat] }
}

pub fn Palette.ground_dots(self) -> Color {
  claim result == if @in_use == 2 { @dyes[0] } else { @dyes[2] }

  @color(2)
}

// The first two dyes that would match, and be neighbors, in a ring of this size.
pub fn matching_neighbors(dyes: [Color; 6], in_use: RingSize) -> (Vat, Vat)? {
  claim (result is none) == every vat in 0..in_use { dyes[vat] != dyes[(vat + 1) % in_use] }
  claim if result is some((vat, next)) {
    vat < in_use and next == (vat + 1) % in_use and dyes[vat] == dyes[next]
  }

  for vat in 0..in_use {
    next = (vat + 1) % in_use
    if dyes[vat] == dyes[next] { return (vat, next) }
  }

  none
}

// This is the only way in for colors that someone has chosen.
pub fn Palette.of(dyes: [Color; 6], in_use: RingSize, ink: Color, ground: Color) -> Palette? {
  spec neighbors_differ = dyes[0] != dyes[in_use - 1]
    and every vat in 1..in_use { dyes[vat] != dyes[vat - 1] }
  claim (result is not none) == (neighbors_differ and contrast(ink, cotton).is_at_least(9))
  claim if result is some(made) {
    made.dyes == dyes and made.in_use == in_use and made.ink == ink and made.ground == ground
  }

  if matching_neighbors(dyes, in_use) is not none { return none }
  if not contrast(ink, cotton).is_at_least(least_ink_contrast) { return none }
  Palette { dyes, in_use, ink, ground }
}

// One of the eight places for a color.
pub type Pot = dye(Vat) | ink | ground

pub const pots: List<Pot> = [:dye(0), :dye(1), :dye(2), :dye(3), :dye(4), :dye(5), :ink, :ground]

pub fn Palette.in_pot(self, pot: Pot) -> Color {
  match pot {
    :dye(vat) => @dyes[vat]
    :ink => @ink
    :ground => @ground
  }
}

// The palette with one color changed, unless that's refused.
pub fn Palette.mixed(self, pot: Pot, entry: Color) -> Palette? {
  claim (result is none) == match pot {
    :dye(vat) => vat < @in_use
      and (entry == @dyes[(vat + @in_use - 1) % @in_use] or entry == @dyes[(vat + 1) % @in_use])
    :ink => not contrast(entry, cotton).is_at_least(9)
    :ground => false
  }

  claim if result is some(made) { made.in_use == @in_use }
  claim if result is some(made) {
    every other: Pot {
      made.in_pot(other) == if other == pot { entry } else { @in_pot(other) }
    }
  }

  var dyes = copy @dyes, ink = @ink, ground = @ground
  match pot {
    :dye(vat) => dyes[vat] = entry
    :ink => ink = entry
    :ground => ground = entry
  }

  Palette.of(dyes, @in_use, ink, ground)
}

// The neighbors of a dye in use that have this color, with the one before it first. In a ring of
// two, both sides are the same dye, which is listed once.
pub fn Palette.neighbors_colored(self, vat: Vat, shade: Color) -> List<Vat> {
  (before, after) = ((vat + @in_use - 1) % @in_use, (vat + 1) % @in_use)
  neighbors: List<Vat> = if before == after { [after] } else { [before, after] }
  neighbors.filter(neighbor => @dyes[neighbor] == shade)
}

// The same colors with another number of dyes in use, unless that's refused.
pub fn Palette.using(self, in_use: RingSize) -> Palette? {
  claim (result is none) == any vat in 0..in_use { @dyes[vat] == @dyes[(vat + 1) % in_use] }
  claim if result is some(made) {
    made.in_use == in_use and made.dyes == @dyes and made.ink == @ink and made.ground == @ground
  }

  Palette.of(@dyes, in_use, @ink, @ground)
}

pub fn Palette.turned(self) -> Palette {
  claim every vat in 0..@in_use { result.dyes[(vat + 1) % @in_use] == @dyes[vat] }
  claim every vat in @in_use..6 { result.dyes[vat] == @dyes[vat] }
  claim result.in_use == @in_use and result.ink == @ink and result.ground == @ground

  var dyes = copy @dyes
  for vat in 0..@in_use { dyes[(vat + 1) % @in_use] = @dyes[vat] }

  Palette { ..self, dyes }
}
