// Projects between the glass and a lens or an eye, for the drawings.
import ../rules/between { Line }
import ../rules/cone { FieldOfView }
import ../rules/geometry { Point, ratio_scale }
import ../rules/glass { Glass }
import ../rules/kit { Camera }
import ../rules/van { Driver, ExactEye }
import ./shapes { Vertex, vertex }

// It's `inward` from the point `over`, of glass whose `slope` is in radians.
pub data Viewpoint { over: Vertex, inward: F64, slope: F64 }

pub fn Viewpoint.of_driver(driver: Driver, glass: Glass) -> Viewpoint {
  eye = driver.eye(glass)
  Viewpoint {
    over: vertex(eye.over.x, eye.over.y),
    inward: F64(eye.inward),
    slope: radians(glass.slope),
  }
}

fn Viewpoint.of_eye(eye: ExactEye, glass: Glass) -> Viewpoint {
  Viewpoint {
    over: vertex(eye.x, eye.y) / F64(ratio_scale),
    inward: F64(eye.inward) / F64(ratio_scale),
    slope: radians(glass.slope),
  }
}

pub fn Viewpoint.of_lens(camera: Camera, at: Point, glass: Glass) -> Viewpoint {
  lens = camera.lens(at)
  Viewpoint {
    over: vertex(lens.x, lens.y),
    inward: F64(camera.lens_gap),
    slope: radians(glass.slope),
  }
}

pub fn radians(degrees: Int) -> F64 { F64(degrees).to_radians() }

// Where a field of view passes through the glass.
pub fn Viewpoint.footprint(self, field: FieldOfView) -> List<Vertex> {
  [
    @on_glass(-field.side, field.up),
    @on_glass(field.side, field.up),
    @on_glass(field.side, -field.down),
    @on_glass(-field.side, -field.down),
  ]
}

fn Viewpoint.on_glass(self, bearing: Int, elevation: Int) -> Vertex {
  // A ray that dips too steeply to meet the glass is drawn as if it met it far away.
  down = @inward / max(@slope + radians(elevation), 0.002).tan()
  ahead = down * @slope.cos() + @inward * @slope.sin()
  @over + Vertex { x: ahead * radians(bearing).tan(), y: down }
}

// Where any eye on the line has this field of view pass through the glass. Each corner of a
// footprint moves in a straight line as the eye does, so the two ends settle it.
pub fn footprint_along(line: Line, field: FieldOfView, glass: Glass) -> List<Vertex> {
  hull([line.from, line.to].flat_map(eye => Viewpoint.of_eye(eye, glass).footprint(field)))
}

// The glass that the camera's body hides from here.
pub fn Viewpoint.shadow(self, camera: Camera, at: Point) -> List<Vertex> {
  base = shapes.corners(camera.body(at))
  spread = @inward / max(@inward - F64(camera.depth), 1.0)
  hull(base + base.map(corner => @over + (corner - @over) * spread))
}

// The smallest convex outline around the corners, by Andrew's monotone chain.
fn hull(corners: [Vertex]) -> List<Vertex> {
  var sorted: List<Vertex> = copy corners
  sorted.sort_with((a, b) => a.x < b.x or (a.x == b.x and a.y < b.y))
  half_hull(sorted) + half_hull(sorted.reversed())
}

fn half_hull(sorted: [Vertex]) -> List<Vertex> {
  var chain = List<Vertex>()
  for next in sorted {
    while chain.size >= 2
        and not turns_clockwise(chain[chain.size - 2], chain[chain.size - 1], next) {
      chain.pop()
    }

    chain.push(next)
  }

  chain.pop()
  chain
}

fn turns_clockwise(a: Vertex, b: Vertex, c: Vertex) -> Bool {
  (b.x - a.x) * (c.y - a.y) > (b.y - a.y) * (c.x - a.x)
}
