// A tile's measures, which the preview shares, and the exported file.
import markup
import ./color { Color }
import ./design { Design }
import ./dye { repeats_a_tile, tile_length }
import ./marks { Mark }
import ./print { Patch }
import ./repeat { Stamp, one_tile, stamps, tile_thread }
import ./thread { canyon_width }

// The plain cloth at each side of a strip.
const selvedge = 40

pub table Layout | title: Str | width: Int {
  strip          | "Strips"   | canyon_width + 2 * selvedge
  mirrored       | "Mirrored" | 2 * canyon_width
}

// The ground's dots repeat at this distance, so it has to go evenly into both sides of every tile.
pub const ground_spacing = 20

claim every layout: Layout { layout.width % ground_spacing == 0 }
claim every design: Design { tile_length(design) % ground_spacing == 0 }

// Each square of the ground has a dot at these distances across, and the same distances down.
pub const dot_centers: List<Int> = [5, 15]
pub const dot_radius = 2

// How far the file's ground runs on past each side of its frame.
const bleed = 20

// A transform for each strip in a tile.
pub fn Layout.placings(self) -> List<Text> {
  match self {
    :strip => ["translate({selvedge})"]
    :mirrored => ["translate(0)", "translate({@width}) scale(-1 1)"]
  }
}

pub fn why_tile_is_long(design: Design) -> Text? {
  (dyes, repeats) = (design.palette.in_use, repeats_a_tile(design))
  if repeats == 1 { return none }
  "With {dyes} dyes, the colors take {repeats} repeats to come round, so a tile is that long."
}

// The file is a picture of exactly one tile, with a pixel to each unit. It offers the tile as a
// <pattern> too, but paints with none, since a browser prints a pattern as a bitmap.
//
// A scaled picture is rounded to whole pixels. So that no edge is then left bare, the tile covers
// whatever box it's given, and its ground runs on past the frame.
pub fn tile_svg(design: Design, layout: Layout) -> Text {
  (width, height) = (layout.width, tile_length(design))
  patches = one_tile(design)
  file: Html = """
    <svg xmlns="http://www.w3.org/2000/svg" width="{width}" height="{height}" viewBox="0 0 {width} {height}" preserveAspectRatio="xMidYMid slice">
    <title>One Thread Across the Canyon</title>
    <defs>
    <path id="dots" d="{row_of_dots(width)}"/>
    <g id="spaces">{spaces(patches, design)}</g>
    <g id="strip">{stamps(design, patches).map(copy_of_space)}<g id="thread">{paths(tile_thread(design))}</g></g>
    <g id="tile" stroke-linecap="round" stroke-linejoin="round">
    <rect x="{-bleed}" y="{-bleed}" width="{width + 2 * bleed}" height="{height + 2 * bleed}" fill="{design.palette.ground.hex()}"/>
    <g fill="{design.palette.ground_dots().hex()}">{List.filled_by(height / ground_spacing, copy_of_dots)}</g>
    {layout.placings().map(placing => copy_of_strip(placing))}
    </g>
    <pattern id="cloth" width="{width}" height="{height}" patternUnits="userSpaceOnUse"><use href="#tile"/></pattern>
    </defs>
    <use href="#tile"/>
    </svg>
    """
  file.xml()
}

// The ground's dots show where the canyon did.
fn row_of_dots(width: Int) -> Text {
  var path = ""
  for left in 0..width by ground_spacing {
    for at in dot_centers { path.add(dot(left + at, at)) }
  }

  path
}

// Two half circles, from the dot's left side to its right and back.
fn dot(x: Int, y: Int) -> Text {
  (arc, diameter) = ("a{dot_radius} {dot_radius} 0 0 0", 2 * dot_radius)
  "M{x - dot_radius} {y}{arc} {diameter} 0{arc} {-diameter} 0"
}

fn copy_of_dots(row: Int) -> Html { "<use href=\"#dots\" y=\"{row * ground_spacing}\"/>" }

fn paths(marks: [Mark]) -> List<Html> { marks.map(path) }

fn path(mark: Mark) -> Html {
  """
    <path d="{mark.path}" fill="{paint(mark.fill)}" stroke="{paint(mark.stroke)}" stroke-width="{mark.width}"/>
    """
}

fn paint(shade: Color?) -> Text { shade?.hex() else "none" }

fn spaces(patches: [Patch], design: Design) -> List<Html> {
  var groups = List<Html>()
  for at, patch in patches {
    groups.push(
      "\n<g transform=\"translate(0 {patch.origin()})\" id=\"space-{at}\">{paths(patch.marks(design.palette, design.fillings))}</g>"
    )
  }

  groups
}

fn copy_of_space(stamp: Stamp) -> Html {
  "<use href=\"#space-{stamp.patch}\" y=\"{stamp.shift}\"/>"
}

fn copy_of_strip(placing: Str) -> Html { "<use href=\"#strip\" transform=\"{placing}\"/>" }
