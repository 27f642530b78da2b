// The exported file.
import markup
import ./design { Design }
import ./marks { Mark, thread_marks }
import ./paths { thread_path }
import ./repeat { extent, one_repeat, throws_reaching }
import ./stroll { repeat_length }
import ./thread { canyon_width }

// The plain cloth at each side of a strip.
const selvedge = 40

pub table Layout | title: Str | width: Int {
  strip          | "Strips"   | canyon_width + 2 * selvedge
  mirrored       | "Mirrored" | 2 * canyon_width
}

// The file's frame is exactly one tile, for use as an image. The tile is also a <pattern>, which
// runs on past the frame, so that the file fills a browser's window when it's opened by itself.
pub fn tile_svg(design: Design, layout: Layout) -> Text {
  (width, height) = (layout.width, repeat_length(design.rounds))
  file: Html = """
    <svg xmlns="http://www.w3.org/2000/svg" viewBox="0 0 {width} {height}" stroke-linecap="round" stroke-linejoin="round">
    <title>One Thread Across the Canyon</title>
    <defs>
    {ground_dots(design)}
    <g id="spaces">{spaces(design)}</g>
    <g id="strip">{copies(design)}<g id="thread">{thread(design)}</g></g>
    <pattern id="cloth" width="{width}" height="{height}" patternUnits="userSpaceOnUse">
    <rect x="-20" y="-20" width="{width + 40}" height="{height + 40}" fill="{design.palette.ink}"/>
    <rect width="{width}" height="{height}" fill="url(#ground)"/>
    {arrangement(layout)}
    </pattern>
    </defs>
    <rect x="{-3 * width}" y="{-3 * height}" width="{7 * width}" height="{7 * height}" fill="url(#cloth)"/>
    </svg>
    """
  file.xml()
}

// These show where the canyon did. Every tile's sides are multiples of their spacing.
fn ground_dots(design: Design) -> Html {
  """
    <pattern id="ground" width="20" height="20" patternUnits="userSpaceOnUse">
    <g fill="{design.palette.color(2)}"><circle cx="5" cy="5" r="2"/><circle cx="15" cy="15" r="2"/></g>
    </pattern>
    """
}

fn paths(marks: [Mark]) -> List<Html> { marks.map(path) }

fn path(mark: Mark) -> Html {
  """
    <path d="{mark.path}" fill="{mark.fill}" stroke="{mark.stroke}" stroke-width="{mark.width}"/>
    """
}

fn spaces(design: Design) -> List<Html> {
  var groups = List<Html>()
  for patch in one_repeat(design) {
    groups.push(
      "\n<g transform=\"translate(0 {patch.origin()})\">{paths(patch.marks(design.palette))}</g>"
    )
  }

  groups
}

// What runs off one end of the tile comes in at the other, as part of the next copy.
fn copies(design: Design) -> List<Html> {
  (top, bottom) = extent(design)
  length = repeat_length(design.rounds)
  var uses = List<Html>()
  for repeat in (-bottom).ceil_div(length)..=(length - top).floor_div(length) {
    uses.push("<use href=\"#spaces\" y=\"{repeat * length}\"/>")
  }

  uses
}

fn thread(design: Design) -> List<Html> {
  throws = throws_reaching(design, 0, repeat_length(design.rounds))
  paths(thread_marks(thread_path(throws), design.palette))
}

fn arrangement(layout: Layout) -> Html {
  match layout {
    :strip => "<use href=\"#strip\" x=\"{selvedge}\"/>"
    :mirrored => "<use href=\"#strip\"/><use href=\"#strip\" transform=\"translate({layout.width} 0) scale(-1 1)\"/>"
  }
}
