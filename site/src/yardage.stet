// The export's preview, a sheet of tiles laid edge to edge. Each looks like the file, which is one
// tile. But this is only for the screen, so it paints with patterns, which the file avoids.
import ./cloth { Marks, Printed }
import ./design { Design }
import ./dye { tile_length }
import ./repeat { one_tile, stamps, tile_thread }
import ./tile { Layout, dot_centers, dot_radius, ground_spacing }

const least_width = 2880
const least_height = 1560

// The sheet is this many times its least size, so that it shows where even a long tile ends.
pub fn sheet_scale(design: Design) -> Int { tile_length(design) / least_height + 1 }

pub view Yardage(design: Design, layout: Layout, shows_joins: Bool) {
  live patches = one_tile(design)
  length = tile_length(design)
  scale = sheet_scale(design)
  (width, height) = (scale * least_width, scale * least_height)

  <svg
    class="yardage"
    viewBox="0 0 {width} {height}"
    width={width}
    style.--scale="{scale}"
    role="img"
    aria-label="The cloth"
  >
    <defs>
      <pattern
        id="ground"
        width={ground_spacing}
        height={ground_spacing}
        patternUnits="userSpaceOnUse"
      >
        for at in dot_centers {
          <circle cx={at} cy={at} r={dot_radius} fill="{design.palette.ground_dots().css()}"/>
        }
      </pattern>
      <g id="spaces">
        for at, patch in @patches key at {
          <g id="space-{at}">
            <Printed patch={patch} palette={design.palette} fillings={design.fillings}/>
          </g>
        }
      </g>
      <g id="strip">
        for at, stamp in stamps(design, @patches) key at {
          <use href="#space-{stamp.patch}" y={stamp.shift}/>
        }
        <Marks marks={tile_thread(design)}/>
      </g>
      <pattern id="cloth" width={layout.width} height={length} patternUnits="userSpaceOnUse">
        <rect width={width} height={height} fill="{design.palette.ground.css()}"/>
        <rect width={width} height={height} fill="url(#ground)"/>
        for placing in layout.placings() { <use href="#strip" transform={placing}/> }
        if shows_joins {
          <rect class="join edging" width={layout.width} height={length}/>
          <rect class="join" width={layout.width} height={length}/>
        }
      </pattern>
    </defs>
    <rect width={width} height={height} fill="url(#cloth)"/>
  </svg>
}
