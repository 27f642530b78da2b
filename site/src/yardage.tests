// The preview is drawn by views and the file by text, so these hold the one to the other.
import test_tabs { BrowserTab, css }
import ./helpers { download, on_page, open_at, selector }
import ./svg_reader { Picture, read_picture }

with test_tabs

const hibiscus = "086559.f2247f.222a80.ffb3c7.8c0f4d.e9b21c.0a1c2b.0a1c2b"

// Leaves the preview open, and also returns what the file shows.
fn preview(layout: Str, ending: Str = "3-hibiscus") -> (BrowserTab, Picture) {
  turns = "ama.12.18-kofi.10.9.lob-bisi.10.0-tunde.14.2-nia.10.0-sefu.10.0"
  tab = open_at(0, address: "/?cloth={turns}-{ending}")
  (tab, read_picture(download(tab, layout: layout).text()))
}

fn has_one(tab: BrowserTab, part: Str) -> Bool { tab.count(css(".yardage {part}")) == 1 }

test "the preview is filled with the file's tile, on the file's ground, and shows where it ends" {
  set_time_limit(120s)
  (layout, placings) =
    each(("Strips", "translate(40)"), ("Mirrored", "translate(0),translate(1440) scale(-1 1)"))
  (ending, width, height) = each(
    ("3-hibiscus", 2880, 1560),
    ("3-2.{hibiscus}", 2880, 1560),
    ("4-5.{hibiscus}", 11520, 6240),
  )
  (tab, file) = preview(layout, ending: ending)
  expect tab.attribute(css(".yardage"), "viewBox") == "0 0 {width} {height}"
  expect file.frame.bottom < height
  (sheet, units) = ("rect[width='{width}'][height='{height}']", "[patternUnits=userSpaceOnUse]")
  expect has_one(tab, "> {sheet}[fill='url(#cloth)']:last-child")

  tile = "#cloth[width='{file.frame.right}'][height='{file.frame.bottom}']{units}"
  ground = "{sheet}[fill='{on_page(file.ground.color)}'] + {sheet}[fill='url(#ground)']"
  strips = placings.split(',').list().map(it => "use[href='#strip'][transform='{it}']")
  expect has_one(tab, "{tile} > {ground} + {strips.join(" + ")}:last-child")

  cell = "#ground[width='{file.ground.cell.right}'][height='{file.ground.cell.bottom}']{units}"
  for dot in file.ground.dots {
    radius = (dot.right - dot.left) / 2
    circle = "circle[cx='{dot.left + radius}'][cy='{dot.top + radius}'][r='{radius}']"
    expect has_one(tab, "{cell} > {circle}[fill='{on_page(file.ground.dot_color)}']")
  }
}

test "the preview's strip has the file's paths, in their places and their order" {
  set_time_limit(120s)
  (tab, file) = preview("Strips", ending: each("3-hibiscus", "3-4.{hibiscus}"))
  paths = file.paths.map(it => selector(it.path, it.fill, it.stroke, it.width))
  var first = 0
  for nth in 1..=tab.count(css("#strip > use")) {
    stamp = css("#strip > use:nth-child({nth})")
    group = "{tab.attribute(stamp, "href") else panic("no space")} > g"
    end = first + tab.count(css("{group} > path"))
    expect has_one(tab, "{group} > {paths[first..end].join(" + ")}")
    shift = tab.attribute(stamp, "y")?.to_int() else panic("no depth")
    origin = file.paths[first].place.y - shift
    expect tab.attribute(css(group), "transform") == "translate(0 {origin})"
    first = end
  }

  expect first + 2 == paths.size and tab.count(css("#spaces path")) > 20
  expect has_one(tab, "#strip > use + {paths[first..].join(" + ")}:last-child")
}

test "the joins have a dark edge, so that they show on any ground" {
  (tab, _) = preview("Strips")
  tab.click("Show the joins")
  expect has_one(tab, "#cloth > .join.edging + .join:last-child")
}
