// Views that draw the cloth inside an <svg>.
import ./marks { Mark }
import ./palettes { Palette }
import ./print { Patch }

pub view Marks(marks: [Mark]) {
  for at, mark in marks key at {
    <path d={mark.path} fill={mark.fill} stroke={mark.stroke} stroke-width={mark.width}/>
  }
}

pub view Printed(patch: Patch, palette: Palette) {
  live marks = patch.marks(palette)

  <g class="patch" transform="translate(0 {patch.origin()})"><Marks marks={@marks}/></g>
}
