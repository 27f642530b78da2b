// The canyon from above: three ledges on each side, then terraces stepping down to the river.
import random
import ./paths { Point, petal }
import ./thread { canyon_width }

const middle = F64(canyon_width) / 2.0

pub const ledge_width = 34.0

// Each terrace is a band round the river, drawn over the wider one above it.
data Terrace { reach: F64, roughness: F64, color: Literal }

const terraces: List<Terrace> = [
  Terrace { reach: middle + 260.0, roughness: 34.0, color: "#dda26c" },
  Terrace { reach: middle + 4.2 * ledge_width, roughness: 6.0, color: "#d28f5c" },
  Terrace { reach: middle + 3.1 * ledge_width, roughness: 4.0, color: "#c57b4f" },
  Terrace { reach: middle + 2.1 * ledge_width, roughness: 4.0, color: "#b56845" },
  Terrace { reach: middle - 9.0, roughness: 3.0, color: "#6d3138" },
  Terrace { reach: 315.0, roughness: 14.0, color: "#582739" },
  Terrace { reach: 265.0, roughness: 20.0, color: "#452039" },
  Terrace { reach: 205.0, roughness: 22.0, color: "#341a37" },
  Terrace { reach: 140.0, roughness: 20.0, color: "#261533" },
  Terrace { reach: 75.0, roughness: 14.0, color: "#19112c" },
  Terrace { reach: 24.0, roughness: 3.0, color: "#17506b" },
  Terrace { reach: 13.0, roughness: 2.0, color: "#2a8799" },
]

// The deeper a terrace is, the more it follows the river's bends.
fn bank(terrace: Terrace, side: F64, y: F64) -> Point {
  bend = 70.0 * (y / 190.0).sin() + 28.0 * (y / 83.0 + 1.0).sin()
  phase = terrace.reach * side
  crag =
    (y / 97.0 + phase).sin() + 0.5 * (y / 37.0 + 2.0 * phase).sin() + 0.3 * (y / 11.0 + phase).sin()
  following = max(1.0 - terrace.reach / middle, 0.0)
  Point { x: middle + side * terrace.reach + bend * following + crag * terrace.roughness, y }
}

fn bank_line(terrace: Terrace, side: F64) -> List<Text> {
  List.filled_by(280, step => bank(terrace, side, F64(step * 18 - 500)).text())
}

// Tufts of aloe, scattered over the land behind the ledges.
fn aloes() -> Text {
  var rng = random.new(6), path = ""
  for tuft in 0..150 {
    side = if tuft % 2 == 0 { -1.0 } else { 1.0 }
    root = Point {
      x: middle + side * (middle + 185.0 + 700.0 * rng.float().powi(2)),
      y: F64(tuft * 29 - 280),
    }

    size = 14.0 + 14.0 * rng.float()
    for angle in [-1.25, -0.62, 0.0, 0.62, 1.25] {
      path.add(petal(root, root.plus(size * angle.sin(), -size * angle.cos()), size / 5.0))
    }
  }

  path
}

pub view Scenery() {
  for at, terrace in terraces key at {
    banks = bank_line(terrace, -1.0) + bank_line(terrace, 1.0).reversed()
    <path d="M{banks.join(" ")}Z" fill={terrace.color}/>
  }
  <path d={aloes()} fill="#8f8450"/>
  <path class="ripples" d="M{bank_line(terraces[terraces.size - 1], 0.2).join(" ")}"/>
}
