import ./dye { DyePlan }
import ./helpers { design_of, harmattan, written }
import ./paths { thread_path }
import ./patterns { first_design }
import ./plain_dye { counted_vat, rounds_a_tile }
import ./print { Patch, patches }
import ./spaces { closed_spaces }
import ./svg_reader { Area, Painted, Place, number, read_ingredients, read_parts, read_picture }
import ./thread { fineness, throws }

fn frame_of(design: Design, layout: Layout) -> Area { read_picture(tile_svg(design, layout)).frame }

table strips(layout: Layout) -> List<Place> {
  :strip    => [Place { x: 40 }]
  :mirrored => [Place {}, Place { x: 1440, facing: -1 }]
}

test "with six dyes, a tile is one repeat long" {
  expect frame_of(Design { ..first_design, rounds: 2 }, :strip) == Area { right: 800, bottom: 480 }
  expect frame_of(Design { ..first_design, rounds: 3 }, :mirrored)
    == Area { right: 1440, bottom: 720 }
}

test "with fewer, it goes on until the colors come round" {
  (in_use, heights) =
    each((2, [480, 720, 960]), (3, [480, 720, 960]), (4, [480, 1440, 960]), (5, [2400, 3600, 4800]))
  rounds = each(2, 3, 4)
  design = Design { ..first_design, rounds, palette: harmattan(in_use) }
  expect frame_of(design, :strip) == Area { right: 800, bottom: heights[rounds - 2] }
}

test "the pattern is the size of the frame, and its strips fill it" {
  (layout, width) = each((Layout.strip, 800), (Layout.mirrored, 1440))
  file = tile_svg(first_design, layout)

  // The reader refuses a pattern whose size isn't the frame's.
  picture = read_picture(file)
  expect picture.frame == Area { right: width, bottom: 480 }
  edge = read_parts(file).thread[0]
  threads = picture.paths.filter(it => it.path == edge.path and it.stroke == edge.stroke)
  expect threads.map(it => it.place) == strips(layout)
}

test "the file's thread is one stroke, with both ends outside the tile" (design: Design) {
  stroke = read_parts(tile_svg(design, :strip)).thread[0].path
  expect stroke.starts_with("M") and stroke.bytes.count(it => it == 'M') == 1
  expect stroke.contains(thread_path(throws(design, 0, rounds_a_tile(design) * 6))[1..])
  [_, first_depth, .., last_depth] = points(stroke) else panic("it has no ends")
  expect first_depth < 0.0 and last_depth > F64(rounds_a_tile(design) * 240)
}

fn painted(mark: Mark, place: Place) -> Painted {
  Painted {
    place,
    path: mark.path,
    fill: written(mark.fill),
    stroke: written(mark.stroke),
    width: mark.width,
  }
}

// This allows for the dye's slip.
fn shows_in_tile(patch: Patch, length: Int) -> Bool {
  for x in patch.space.west()..=patch.space.east() {
    (top, bottom) = patch.space.fine_span(x)
    if top < length * fineness and bottom > -5 * fineness { return true }
  }

  false
}

test "each strip has every mark of an uncut cloth's spaces, once, and in order" (
  design: Design,
  layout: Layout,
) {
  shown = read_picture(tile_svg(design, layout)).paths
  for space in closed_spaces(throws(design, -72, rounds_a_tile(design) * 6 + 156)) {
    vat = counted_vat(design, space.west(), space.fine_span(space.west()).0)
    patch = Patch { space, vat }
    if not shows_in_tile(patch, rounds_a_tile(design) * 240) { continue }
    marks = patch.marks(design.palette, design.fillings)
    for strip in strips(layout) {
      wanted = marks.map(mark => painted(mark, Place { ..strip, y: patch.origin() }))
      expect shown.count(path => path == wanted[0]) == 1
      first = shown.find(wanted[0]) else panic("it was just counted")
      expect shown[first..first + wanted.size] == wanted
    }
  }
}

test "the file lays its spaces over each other just as an uncut cloth does" (design: Design) {
  uncut = patches(throws(design, -72, rounds_a_tile(design) * 6 + 156), DyePlan(design))
  wanted = uncut
    .filter(patch => shows_in_tile(patch, rounds_a_tile(design) * 240))
    .map(patch => painted(patch.marks(design.palette, design.fillings)[0], Place {
      x: 40,
      y: patch.origin(),
    }))

  shown = read_picture(tile_svg(design, :strip)).paths
  expect shown.filter_map(path => wanted.find(path)) == List.filled_by(wanted.size, at => at)
}

test "in each strip, the thread is painted last, as cotton on a dark edge" (
  design: Design,
  layout: Layout,
) {
  shown = read_picture(tile_svg(design, layout)).paths
  expect Set.of(shown.map(path => Place { ..path.place, y: 0 })) == Set.of(strips(layout))
  for strip in strips(layout) {
    layers = shown.filter(path => path.place.x == strip.x)
    (edge, core) = (layers[layers.size - 2], layers[layers.size - 1])
    expect core.path.contains(thread_path(throws(design, 0, rounds_a_tile(design) * 6))[1..])
    expect (core.place, core.fill, core.stroke) == (strip, "none", "#fbf0d9")
    expect edge == Painted { ..core, stroke: design.palette.ink.hex(), width: edge.width }
    expect edge.width > core.width >= 1.0
  }
}

test "the file has no color but the dyes in use, the ink, the ground and cotton" (design: Design) {
  palette = design.palette
  allowed = (palette.dyes[..palette.in_use] + [palette.ink, palette.ground]).map(it => it.hex())
  picture = read_picture(tile_svg(design, :strip))
  paints = picture.paths.flat_map(it => [it.fill, it.stroke]).filter(it => it != "none")
  for paint in paints + [picture.ground.color, picture.ground.dot_color] {
    expect allowed.has(paint) or paint == "#fbf0d9"
  }
}

// A browser prints those as vectors, but may make a bitmap of anything else, such as a pattern.
test "all that the file shows is plain shapes in flat colors" (design: Design, layout: Layout) {
  shown = read_ingredients(tile_svg(design, layout))
  for paint in shown.paints { expect paint == "none" or Color.parse(paint)?.hex() == paint }
  for tag in shown.tags { expect tag is "g" | "use" | "rect" | "path" }
  expect shown.tags.has("path")
}

test "the ground's dots run on evenly from tile to tile" {
  (layout, rounds) = (each(Layout.strip, Layout.mirrored), each(2, 3, 4))
  picture = read_picture(tile_svg(Design { ..first_design, rounds }, layout))
  (frame, ground) = (picture.frame, picture.ground)
  expect frame.right % ground.cell.right == 0 and frame.bottom % ground.cell.bottom == 0
  expect ground.dots.size == 2 and ground.dot_color != ground.color
  expect ground.dots.all(dot => ground.cell.covers(dot) and dot.left < dot.right)
}

// The rest works out where the file's curves go, from their text alone.

fn points(path: Str) -> List<F64> {
  path.replace("M", "").replace("Q", " ").replace("Z", "").words().list().map(it => number(it))
}

// The depths at which a chain of quadratic curves passes a column.
fn depths_at(points: [F64], x: F64) -> List<F64> {
  var depths = List<F64>()
  for at in 0..points.size - 2 by 4 {
    t = (x - points[at]) / (points[at + 4] - points[at])
    if 0.0 < t < 1.0 {
      depths.push(
        (1.0 - t).powi(2) * points[at + 1]
          + 2.0 * t * (1.0 - t) * points[at + 3]
          + t * t * points[at + 5]
      )
    }
  }

  depths
}

data Drawn { sides: List<List<F64>>, shift: F64, dye: Text }

fn drawn_coat(coat: Painted) -> Drawn {
  sides = coat.path.split('L').list().map(side => points(side))
  Drawn { sides, shift: F64(coat.place.y), dye: coat.fill }
}

// Only a space's two coats are closed paths.
fn coats_in(strip: [Painted]) -> List<Drawn> {
  strip.filter(it => it.path.ends_with("Z")).map(drawn_coat)
}

// The first coat has a space's true outline, and the second its dye.
fn drawn_spaces(strip: [Painted]) -> List<Drawn> {
  coats = coats_in(strip)
  List.filled_by(coats.size / 2, at => Drawn { ..coats[2 * at], dye: coats[2 * at + 1].dye })
}

fn dyes_at(drawn: [Drawn], x: Int, y: Int) -> List<Text> {
  drawn
    .filter(it => {
      depths = it.sides.flat_map(side => depths_at(side, F64(x)))
      depths.count(depth => depth + it.shift < F64(y)) == 1
    })
    .map(it => it.dye)
}

test "both edges of the tile have the thread and the dyes of an uncut cloth" (
  design: Design,
  layout: Layout,
) {
  expect_no_seam(design, layout)
}

test "they do with each number of dyes, and each length of repeat" {
  design = Design { ..first_design, rounds: each(2, 3, 4), palette: harmattan(each(2, 3, 4, 5)) }
  expect_no_seam(design, :strip)
}

test "they do where the seam passes just inside the tip of a space" {
  turns = "ama.10.0-kofi.10.0-nia.18.14-sefu.14.0-bisi.10.0-tunde.10.0"
  expect_no_seam(design_of("{turns}-4-vat"), :mirrored)
}

fn expect_no_seam(design: Design, layout: Layout) {
  strip = read_picture(tile_svg(design, layout)).paths.filter(path => path.place.facing == 1)
  (drawn, stroke) = (drawn_spaces(strip), points(strip[strip.size - 1].path))
  uncut = throws(design, -72, 144)
  uncut_spaces = closed_spaces(uncut)

  for x in 3..720 by 23 {
    depths = uncut.map(throw => throw.curve.depth(F64(x))).filter(depth => depth.abs() < 100.0)
    on_seam = uncut_spaces.filter(
      it => it.west() <= x <= it.east() and it.fine_span(x).0 < 0 < it.fine_span(x).1
    )
    dye = design.palette.color(counted_vat(design, x, 0))
    for edge in [0, rounds_a_tile(design) * 240] {
      for depth in depths {
        expect depths_at(stroke, F64(x)).any(it => (it - F64(edge) - depth).abs() < 0.1)
      }

      // The file's numbers are rounded to a tenth, which only matters right under the thread.
      if depths.any(depth => depth.abs() < 0.1) { continue }
      expect dyes_at(drawn, x, edge) == on_seam.map(_ => dye.hex())
    }
  }
}

test "a cloth that's the same in every round doesn't show where its repeats join" {
  cowries = "ama.10.14-kofi.10.14.lob-bisi.10.14-tunde.10.14.lob-nia.10.14-sefu.10.14.lob-2-vat"
  design = design_of(cowries)
  coats = coats_in(read_picture(tile_svg(design, :strip)).paths)
  for x in 3..720 by 97 {
    // Just below each throw, one space's slipped dye overlaps the next space.
    for throw in throws(design, 0, 6) {
      y = (throw.curve.fine_depth(x).floor_div(fineness) + 4).floor_mod(240)
      expect dyes_at(coats, x, y).last() == dyes_at(coats, x, y + 240).last()
    }
  }
}
