// The exported file.
import markup
import ./color { Color }
import ./design { Design }
import ./dye { repeats_a_tile, tile_length }
import ./marks { Mark }
import ./print { Patch }
import ./repeat { Stamp, one_tile, stamps, tile_thread }
import ./thread { canyon_width }

// The plain cloth at each side of a strip.
const selvedge = 40

pub table Layout | title: Str | width: Int {
  strip          | "Strips"   | canyon_width + 2 * selvedge
  mirrored       | "Mirrored" | 2 * canyon_width
}

// The ground's dots repeat at this distance, so it has to go evenly into both sides of every tile.
pub const ground_spacing = 20

claim every layout: Layout { layout.width % ground_spacing == 0 }
claim every design: Design { tile_length(design) % ground_spacing == 0 }

// A transform for each strip in a tile.
pub fn Layout.placings(self) -> List<Text> {
  match self {
    :strip => ["translate({selvedge})"]
    :mirrored => ["translate(0)", "translate({@width}) scale(-1 1)"]
  }
}

pub fn why_tile_is_long(design: Design) -> Text? {
  (dyes, repeats) = (design.palette.in_use, repeats_a_tile(design))
  if repeats == 1 { return none }
  "With {dyes} dyes, the colors take {repeats} repeats to come round, so a tile is that long."
}

// The file is a picture of exactly one tile, with a pixel to each unit. The tile is also a
// <pattern>, which runs on past the frame, so that no edge is left bare if the picture is scaled.
pub fn tile_svg(design: Design, layout: Layout) -> Text {
  (width, height) = (layout.width, tile_length(design))
  patches = one_tile(design)
  file: Html = """
    <svg xmlns="http://www.w3.org/2000/svg" width="{width}" height="{height}" viewBox="0 0 {width} {height}" stroke-linecap="round" stroke-linejoin="round">
    <title>One Thread Across the Canyon</title>
    <defs>
    {ground_dots(design)}
    <g id="spaces">{spaces(patches, design)}</g>
    <g id="strip">{stamps(design, patches).map(copy_of_space)}<g id="thread">{paths(tile_thread(design))}</g></g>
    <pattern id="cloth" width="{width}" height="{height}" patternUnits="userSpaceOnUse">
    <rect x="-20" y="-20" width="{width + 40}" height="{height + 40}" fill="{design.palette.ground.hex()}"/>
    <rect width="{width}" height="{height}" fill="url(#ground)"/>
    {layout.placings().map(placing => copy_of_strip(placing))}
    </pattern>
    </defs>
    <rect x="{-3 * width}" y="{-3 * height}" width="{7 * width}" height="{7 * height}" fill="url(#cloth)"/>
    </svg>
    """
  file.xml()
}

// These show where the canyon did.
fn ground_dots(design: Design) -> Html {
  """
    <pattern id="ground" width="{ground_spacing}" height="{ground_spacing}" patternUnits="userSpaceOnUse">
    <g fill="{design.palette.ground_dots().hex()}"><circle cx="5" cy="5" r="2"/><circle cx="15" cy="15" r="2"/></g>
    </pattern>
    """
}

fn paths(marks: [Mark]) -> List<Html> { marks.map(path) }

fn path(mark: Mark) -> Html {
  """
    <path d="{mark.path}" fill="{paint(mark.fill)}" stroke="{paint(mark.stroke)}" stroke-width="{mark.width}"/>
    """
}

fn paint(shade: Color?) -> Text { shade?.hex() else "none" }

fn spaces(patches: [Patch], design: Design) -> List<Html> {
  var groups = List<Html>()
  for at, patch in patches {
    groups.push(
      "\n<g transform=\"translate(0 {patch.origin()})\" id=\"space-{at}\">{paths(patch.marks(design.palette, design.fillings))}</g>"
    )
  }

  groups
}

fn copy_of_space(stamp: Stamp) -> Html {
  "<use href=\"#space-{stamp.patch}\" y=\"{stamp.shift}\"/>"
}

fn copy_of_strip(placing: Str) -> Html { "<use href=\"#strip\" transform=\"{placing}\"/>" }
