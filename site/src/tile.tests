import ./link
import ./paths { thread_path }
import ./patterns { first_design }
import ./plain_dye { counted_vat }
import ./spaces { closed_spaces }
import ./thread { throws }

fn between(text: Str, start: Str, end: Str) -> Text {
  (text.cut_text(start).1 else panic("there's no {start}")).cut_text(end).0
}

test "a tile is one repeat long" {
  expect between(tile_svg(Design { ..first_design, rounds: 2 }, :strip), `viewBox="`, `"`)
    == "0 0 800 480"
  expect between(tile_svg(Design { ..first_design, rounds: 3 }, :mirrored), `viewBox="`, `"`)
    == "0 0 1440 720"
}

test "the pattern is the size of the frame, and its strips fill it" {
  (layout, size, placings) = each(
    (Layout.strip, `width="800" height="480"`, "translate(40)"),
    (Layout.mirrored, `width="1440" height="480"`, "translate(0), translate(1440) scale(-1 1)"),
  )
  pattern = between(tile_svg(first_design, layout), `<pattern id="cloth" `, "</pattern>")
  expect pattern.starts_with(size)
  expect pattern.split_text(`transform="`).list()[1..].map(it => it.cut('"').0).join(", ")
    == placings
}

test "the file's thread is one stroke, with both ends outside the tile" (design: Design) {
  stroke = between(tile_svg(design, :strip), `id="thread"><path d="`, `"`)
  expect stroke.starts_with("M") and stroke.bytes.count(it => it == 'M') == 1
  expect stroke.contains(thread_path(throws(design, 0, design.rounds * 6))[1..])
  expect (between(stroke, " ", "Q").to_float() else panic("no start")) < 0.0
  expect (stroke.cut_last(' ').1?.to_float() else panic("no end")) > F64(design.rounds * 240)
}

// The rest reads the file back as a renderer would, from its text alone.

fn number(text: Str) -> F64 { text.to_float() else panic("{text} isn't a number") }

fn points(path: Str) -> List<F64> {
  path.replace("M", "").replace("Q", " ").replace("Z", "").words().list().map(it => number(it))
}

// The depths at which a chain of quadratic curves passes a column.
fn depths_at(points: [F64], x: F64) -> List<F64> {
  var depths = List<F64>()
  for at in 0..points.size - 2 by 4 {
    t = (x - points[at]) / (points[at + 4] - points[at])
    if 0.0 < t < 1.0 {
      depths.push(
        (1.0 - t).powi(2) * points[at + 1]
          + 2.0 * t * (1.0 - t) * points[at + 3]
          + t * t * points[at + 5]
      )
    }
  }

  depths
}

data Drawn { sides: List<List<F64>>, shift: F64, dye: Text }

fn drawn_spaces(file: Str) -> List<Drawn> {
  shifts = file.split_text(`href="#spaces" y="`).list()[1..].map(rest => number(rest.cut('"').0))
  file.split_text(`<g transform="translate(0 `).list()[1..].flat_map(group => {
    origin = number(group.cut(')').0)
    sides = between(group, ` d="`, `"`).split('L').list().map(side => points(side))
    dye = between(group.split_text("<path").list()[2], `fill="`, `"`)
    shifts.map(shift => Drawn { sides, shift: origin + shift, dye })
  })
}

fn dyes_at(drawn: [Drawn], x: Int, y: Int) -> List<Text> {
  drawn
    .filter(it => {
      depths = it.sides.flat_map(side => depths_at(side, F64(x)))
      depths.count(depth => depth + it.shift < F64(y)) == 1
    })
    .map(it => it.dye)
}

test "both edges of the tile have the thread and the dyes of an uncut cloth" (
  design: Design,
  layout: Layout,
) {
  expect_no_seam(design, layout)
}

test "they do where the seam passes just inside the tip of a space" {
  turns = "ama.10.0-kofi.10.0-nia.18.14-sefu.14.0-bisi.10.0-tunde.10.0"
  expect_no_seam(link.decode("{turns}-4-vat") else panic("that's no design"), :mirrored)
}

fn expect_no_seam(design: Design, layout: Layout) {
  file = tile_svg(design, layout)
  (drawn, stroke) = (drawn_spaces(file), points(between(file, `id="thread"><path d="`, `"`)))
  uncut = throws(design, -72, 144)
  uncut_spaces = closed_spaces(uncut)

  for x in 3..720 by 23 {
    depths = uncut.map(throw => throw.curve.depth(F64(x))).filter(depth => depth.abs() < 100.0)
    on_seam = uncut_spaces.filter(
      it => it.west() <= x <= it.east() and it.fine_span(x).0 < 0 < it.fine_span(x).1
    )
    dye = design.palette.color(counted_vat(design, x, 0))
    for edge in [0, design.rounds * 240] {
      for depth in depths {
        expect depths_at(stroke, F64(x)).any(it => (it - F64(edge) - depth).abs() < 0.1)
      }

      // The file's numbers are rounded to a tenth, which only matters right under the thread.
      if depths.any(depth => depth.abs() < 0.1) { continue }
      expect dyes_at(drawn, x, edge) == on_seam.map(_ => "{dye}")
    }
  }
}
