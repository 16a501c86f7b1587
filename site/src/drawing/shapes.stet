// Outlines to draw, in the glass's millimeters. They're only pictures, and decide no verdict.
import ../rules/geometry { Point, Rect }
import ../rules/glass { Glass }
import ../rules/grid
import ../rules/wipers { Wiper }

pub data Vertex { x: F64, y: F64 }
pub Vertex is vector

pub fn vertex(x: Int, y: Int) -> Vertex { Vertex { x: F64(x), y: F64(y) } }

// The `points` of an SVG polygon.
pub fn points(outline: [Vertex]) -> Text {
  outline.map(corner => "{short(corner.x)},{short(corner.y)}").join(" ")
}

// An SVG `viewBox` with the outline in its middle. `aspect` is its width over its height.
pub fn view_box(outline: [Vertex], aspect: F64) -> Text {
  var low = outline[0], high = outline[0]
  for corner in outline {
    low = Vertex { x: min(low.x, corner.x), y: min(low.y, corner.y) }
    high = Vertex { x: max(high.x, corner.x), y: max(high.y, corner.y) }
  }

  width = 1.08 * max(high.x - low.x, (high.y - low.y) * aspect)
  size = Vertex { x: width, y: width / aspect }
  start = (low + high - size) / 2.0
  [start.x, start.y, size.x, size.y].map(short).join(" ")
}

fn short(number: F64) -> Text {
  // Adding zero turns -0.0 into 0.0.
  text = (number.round_to(1) + 0.0).to_fixed(1)
  text.strip_suffix(".0") else text
}

pub fn corners(rect: Rect) -> List<Vertex> {
  [
    vertex(rect.left, rect.top),
    vertex(rect.right, rect.top),
    vertex(rect.right, rect.bottom),
    vertex(rect.left, rect.bottom),
  ]
}

pub fn glass_outline(glass: Glass) -> List<Vertex> { top_part(glass, glass.height) }

pub fn tint_outline(glass: Glass) -> List<Vertex> { top_part(glass, min(glass.tint, glass.height)) }

fn top_part(glass: Glass, depth: Int) -> List<Vertex> {
  (top, y) = (F64(glass.top_width) / 2.0, F64(depth))
  bottom = top + (F64(glass.bottom_width) / 2.0 - top) * y / F64(glass.height)
  [
    Vertex { x: -top, y: 0.0 },
    Vertex { x: top, y: 0.0 },
    Vertex { x: bottom, y },
    Vertex { x: -bottom, y },
  ]
}

pub fn sweep_outline(wiper: Wiper, glass: Glass) -> List<Vertex> {
  sweep = wiper.sweep(glass)
  angles = List.filled_by(wiper.sweep_angle + 1, degree => wiper.first_angle() + degree)
  tip = angles.map(angle => along_arm(sweep.pivot, angle, sweep.outer))
  heel = angles.map(angle => along_arm(sweep.pivot, angle, sweep.inner))
  tip + heel.reversed()
}

// The pivot, and the two ends of the blade.
pub fn resting_arm(wiper: Wiper, glass: Glass) -> (Vertex, Vertex, Vertex) {
  (sweep, angle) = (wiper.sweep(glass), wiper.parked_angle())
  (
    vertex(sweep.pivot.x, sweep.pivot.y),
    along_arm(sweep.pivot, angle, sweep.inner),
    along_arm(sweep.pivot, angle, sweep.outer),
  )
}

fn along_arm(pivot: Point, degrees: Int, distance: Int) -> Vertex {
  angle = F64(degrees).to_radians()
  vertex(pivot.x, pivot.y) + Vertex { x: angle.cos(), y: -angle.sin() } * F64(distance)
}

// An SVG path with a square around each position. Neighbors in a row are joined, to keep it short.
pub fn squares_path(positions: [Point]) -> Text {
  var path = "", start = 0
  for i, at in positions {
    if positions.get(i + 1) == Point { x: at.x + grid.step, y: at.y } { continue }
    corner = vertex(positions[start].x, at.y) - F64(grid.step) / 2.0
    width = (i + 1 - start) * grid.step
    path.add("M{points([corner])}h{width}v{grid.step}h{-width}z")
    start = i + 1
  }

  path
}

test "a path has a bar for each run of positions" {
  positions = [(0, 0), (5, 0), (15, 0), (20, 5)].map(((x, y)) => Point { x, y })
  expect squares_path(positions) == "M-2.5,-2.5h10v5h-10zM12.5,-2.5h5v5h-5zM17.5,2.5h5v5h-5z"
}
