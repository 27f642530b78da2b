// One repeat of the endless cloth, and one tile, which is as many repeats as the dyes need.
//
// The gorge has a first throw and a last, so a piece cut from it could be missing threads. A repeat
// is woven afresh, from every throw that could reach it.
import ./design { Design }
import ./dye { DyePlan, repeats_a_tile, tile_length }
import ./marks { Mark, thread_marks }
import ./paths { thread_path }
import ./print { Patch, layer, patches }
import ./stroll { repeat_length, round_length }
import ./thread {
  Throw, canyon_width, fineness, keeps_near_its_round, throw_at, throws, throws_a_repeat,
}
import ./weavers { throws_a_round }

// A throw strays less than this many rounds' lengths up the gorge, and down it.
const strays_up = 2
const strays_down = 6

// The first throw that could reach these depths, and the one after the last.
fn numbers_reaching(top: Int, bottom: Int) -> (Int, Int) {
  (
    (top.floor_div(round_length) - strays_down) * throws_a_round,
    (bottom.floor_div(round_length) + strays_up + 1) * throws_a_round,
  )
}

pub proof fn no_throw_is_missed(design: Design, top: i32, bottom: i32, number: Int, x: Int) {
  require -1_000_000 <= number <= 1_000_000, 0 <= x <= canyon_width
  claim if top * fineness <= throw_at(design, number).curve.fine_depth(x) <= bottom * fineness {
    numbers_reaching(top, bottom).0 <= number < numbers_reaching(top, bottom).1
  }

  keeps_near_its_round(design, number, x)
}

fn throws_reaching(design: Design, top: Int, bottom: Int) -> List<Throw> {
  claim every number in numbers_reaching(top, bottom).0..numbers_reaching(top, bottom).1 {
    result.has(throw_at(design, number))
  }

  (first, end) = numbers_reaching(top, bottom)
  throws(design, first, end - first)
}

// A space belongs to the repeat of the throw that it begins under. It lies between that throw and
// its next copy, and so the spaces of the first so many repeats are all between these depths.
fn extent(design: Design, repeats: Int) -> (Int, Int) {
  length = repeat_length(design.rounds)
  (-strays_up * round_length, (repeats + 1) * length + strays_down * round_length)
}

fn first_repeats(design: Design, repeats: Int) -> List<Patch> {
  (top, bottom) = extent(design, repeats)
  all = patches(throws_reaching(design, top, bottom), DyePlan(design))
  all.filter(patch => 0 <= patch.space.top[0].throw.number < repeats * throws_a_repeat(design))
}

// Each of the cloth's spaces, once.
pub fn one_repeat(design: Design) -> List<Patch> { first_repeats(design, 1) }

// Each of them once in every dye that it takes.
pub fn one_tile(design: Design) -> List<Patch> { first_repeats(design, repeats_a_tile(design)) }

// A tile draws those spaces at each of these depths, so what runs off one end comes in at the
// other.
fn shifts(design: Design) -> List<Int> {
  // Every copy that could reach the tile is drawn, and each is a whole number of tiles away.
  spec tile = tile_length(design)
  spec band = extent(design, repeats_a_tile(design))
  claim every copies: Int {
    spec shift = copies * tile
    if -band.1 <= shift <= tile - band.0 { result.has(shift) }
  }

  claim every shift in result { shift % tile == 0 }

  (top, bottom) = extent(design, repeats_a_tile(design))
  length = tile_length(design)
  (first, last) = ((-bottom).ceil_div(length), (length - top).floor_div(length))
  depths = List.filled_by(last - first + 1, at => (first + at) * length)
  prove every copies in first..=last { depths[copies - first] == copies * length }
  depths
}

// One copy of a patch, which is given by its place in a list.
pub data Stamp { patch: Int, shift: Int }

// All that a tile prints of its patches, in the order of painting.
pub fn stamps(design: Design, tile: [Patch]) -> List<Stamp> {
  claim every patch in 0..tile.size {
    every shift in shifts(design) { result.has(Stamp { patch, shift }) }
  }

  claim every stamp in result {
    0 <= stamp.patch < tile.size and shifts(design).has(stamp.shift)
  }

  shifts(design)
    .flat_map(shift => List.filled_by(tile.size, patch => Stamp { patch, shift }))
    .sorted_by(stamp => layer(tile[stamp.patch].space.raised(-stamp.shift)))
}

// The thread comes in from above the tile and leaves below it, in one stroke.
pub fn tile_thread(design: Design) -> List<Mark> {
  thread_marks(thread_path(tile_throws(design)), design.palette)
}

fn tile_throws(design: Design) -> List<Throw> {
  // No throw that enters the tile is missing, so none stops at the seam.
  spec bottom = tile_length(design)
  claim every number in -1_000_000..=1_000_000 {
    every x in 0..=canyon_width {
      spec throw = throw_at(design, number)
      if 0 <= throw.curve.fine_depth(x) <= bottom * fineness { result.has(throw) }
    }
  } by {
    no_throw_is_missed(design, 0, i32(bottom), number, x)
  }

  throws_reaching(design, 0, tile_length(design))
}
