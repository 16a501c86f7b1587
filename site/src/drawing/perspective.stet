// How things look from an eye or a lens. In these pictures, straight ahead is at (0, 0).
import ../rules/cone { FieldOfView }
import ../rules/geometry { Point }
import ../rules/kit { Camera }
import ./shapes { Vertex }
import ./viewpoint { Viewpoint }

// In a photo, something that's 45 degrees off center is this far from the middle.
pub const focal_length = 100.0

// A straight edge curves in a panorama, so it's drawn in this many pieces.
const pieces_per_edge = 16

data Ray { right: F64, up: F64, ahead: F64 }

fn ray_to(spot: Vertex, from: Viewpoint) -> Ray {
  (offset, cos, sin) = (spot - from.over, from.slope.cos(), from.slope.sin())
  Ray {
    right: offset.x,
    up: from.inward * cos - offset.y * sin,
    ahead: offset.y * cos + from.inward * sin,
  }
}

// An outline on the glass, in degrees across and down. A driver sees too widely for a flat picture.
pub fn panorama(outline: [Vertex], from: Viewpoint) -> List<Vertex> {
  var seen = List<Vertex>()
  for (start, end) in edges(outline) {
    for piece in 0..pieces_per_edge {
      ray = ray_to(start + (end - start) * (F64(piece) / F64(pieces_per_edge)), from)
      seen.push(Vertex {
        x: ray.right.atan2(ray.ahead).to_degrees(),
        y: -ray.up.atan2(ray.right.hypot(ray.ahead)).to_degrees(),
      })
    }
  }

  seen
}

// A field of view looks the same through any glass, so this traces it on an upright pane.
pub fn field_outline(field: FieldOfView) -> List<Vertex> {
  eye = Viewpoint { over: shapes.vertex(0, 0), inward: 1.0, slope: viewpoint.radians(90) }
  panorama(eye.footprint(field), eye)
}

// An outline on the glass, in a flat picture. The part that's behind the lens is left out.
pub fn photo(outline: [Vertex], from: Viewpoint) -> List<Vertex> {
  just_ahead = 1.0
  var kept = List<Ray>()
  for (start, end) in edges(outline) {
    (first, last) = (ray_to(start, from), ray_to(end, from))
    if first.ahead >= just_ahead { kept.push(first) }
    if (first.ahead >= just_ahead) != (last.ahead >= just_ahead) {
      share = (just_ahead - first.ahead) / (last.ahead - first.ahead)
      kept.push(ray_to(start + (end - start) * share, from))
    }
  }

  kept.map(ray => Vertex { x: ray.right, y: -ray.up } * (focal_length / ray.ahead))
}

fn edges(outline: [Vertex]) -> List<(Vertex, Vertex)> {
  List.filled_by(outline.size, i => (outline[i], outline[(i + 1) % outline.size]))
}

// Whole degrees from straight ahead.
pub data Span { least: Int, most: Int }

// The angles that the camera hides, to the right and upward. They're measured as a field of view
// is, from above and from the side, so that they can be compared with the protected view's.
pub fn hidden_angles(camera: Camera, at: Point, from: Viewpoint) -> (Span, Span) {
  rays = from.shadow(camera, at).map(corner => ray_to(corner, from))
  (
    span(rays.map(ray => ray.right.atan2(ray.ahead))),
    span(rays.map(ray => ray.up.atan2(ray.ahead))),
  )
}

fn span(angles: [F64]) -> Span {
  degrees = angles.map(angle => angle.to_degrees().round().to_int_clamped()).sorted()
  Span { least: degrees[0], most: degrees[degrees.size - 1] }
}
