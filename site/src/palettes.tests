const market = NamedPalette.market.palette()

test "an ink's contrast isn't rounded" {
  // With cotton, these have 8.9999986 and 9.0000037.
  expect Palette.of(market.dyes, 6, rgb(0x420ac3), market.ground) is none
  expect Palette.of(market.dyes, 6, rgb(0x3e4053), market.ground) is not none
}
