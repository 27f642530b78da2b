// Views that draw the cloth inside an <svg>.
import ./fillings { Fillings }
import ./marks { Mark }
import ./palettes { Palette }
import ./print { Patch }
import ./room { reach_from, roomiest_point }
import ./spaces { Space }

pub view Marks(marks: [Mark]) {
  for at, mark in marks key at {
    <path
      d={mark.path}
      fill={if mark.fill is some(fill) { "{fill.css()}" } else { "none" }}
      stroke={if mark.stroke is some(stroke) { "{stroke.css()}" } else { "none" }}
      stroke-width={mark.width}
    />
  }
}

pub view Printed(patch: Patch, palette: Palette, fillings: Fillings) {
  live marks = patch.marks(palette, fillings)

  <g class="patch" transform="translate(0 {patch.origin()})"><Marks marks={@marks}/></g>
}

// Shows its children through a circle that spreads over a space, quickly at first, as a drop does.
pub view Blooming(number: Int, space: Space, spread: F64, children: view()) {
  live center = roomiest_point(space)
  live reach = reach_from(space, @center) + 8.0

  <g class="blooming" clip-path="url(#bloom-{number})">
    <clipPath id="bloom-{number}">
      <circle cx={@center.x} cy={@center.y} r={@reach * spread * (2.0 - spread)}/>
    </clipPath>
    children()
  </g>
}
