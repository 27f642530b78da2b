fn stack(depths: [Int]) -> List<Int> {
  weavers = Weaver.all[..depths.size]
  placed = stacked(Map.of(weavers, weaver => (weaver, depths[Int(weaver)])))
  weavers.map(weaver => placed[weaver])
}

// The weavers are on the west rim and the east by turns.
test stack {
  []                         => []
  [0, 0, 26, 100, 52, 200]   => [0, 0, 26, 100, 52, 200]
  [0, 100, 25, 90]           => [-1, 100, 25, 74]
  [50, 70, 50, 100, 50, 110] => [50, 58, 24, 84, -2, 110]
}
