// Whether a driver or the camera can see a stretch of cable.
import ./between { Line }
import ./cable_requirements { is_filmed, is_on_stretch, is_seen, is_seen_along, is_seen_from }
import ./geometry { Point, Rect }
import ./requirements { is_near_body }
import ./scene { Scene }
import ./van { Eye }

pub fn crosses_a_view(scene: Scene, from: Point, to: Point) -> Bool {
  claim result == is_seen(scene, from, to)

  scene.eyes.any(seat => seat is some(eye) and crosses_view(eye, scene, from, to))
    or scene.lines.any(line => crosses_views_along(line, scene, from, to))
}

fn crosses_views_along(line: Line, scene: Scene, from: Point, to: Point) -> Bool {
  claim result == is_seen_along(line, scene, from, to)

  line.sees(scene.driver_cone, Rect.spanning(from, to), 0)
}

// A view is widest straight ahead, so only the column that's nearest to that line is checked.
fn crosses_view(eye: Eye, scene: Scene, from: Point, to: Point) -> Bool {
  claim result == is_seen_from(eye, scene, from, to)

  nearest = eye.over.x.clamp(min(from.x, to.x), max(from.x, to.x))
  column = Rect { left: 0, right: 0, top: min(from.y, to.y), bottom: max(from.y, to.y) }
  from_eye = column.moved(Point { x: -eye.inward, y: -eye.over.y })
  scene.driver_cone.meets(nearest - eye.over.x, from_eye)
}

pub fn crosses_picture(scene: Scene, at: Point, from: Point, to: Point) -> Bool {
  claim result == is_filmed(scene, at, from, to)

  scene.view.strips.any(strip => crosses_strip(scene, at, strip, from, to))
}

fn crosses_strip(scene: Scene, at: Point, strip: Rect, from: Point, to: Point) -> Bool {
  claim result == any x: Int, y: Int {
    is_bare_in(scene, at, strip, x, y) and is_on_stretch(x, y, from, to)
  }

  camera = scene.kit.camera
  both = strip.moved(camera.lens(at)).overlap(Rect.spanning(from, to)) else return false
  if camera.body(at).encloses(both) { return false }

  // One of these two corners sticks out from under the body.
  prove is_on_stretch(both.left, both.top, from, to)
    and is_on_stretch(both.right, both.bottom, from, to)
  prove is_bare_in(scene, at, strip, both.left, both.top)
    or is_bare_in(scene, at, strip, both.right, both.bottom)
  true
}

// Whether a point is in a strip that's measured from the lens, and isn't under the body.
spec fn is_bare_in(scene: Scene, at: Point, strip: Rect, x: Int, y: Int) -> Bool {
  opaque
  camera = scene.kit.camera
  strip.has(x - at.x - camera.lens_right, y - at.y - camera.lens_down)
    and not is_near_body(scene, at, 0, x, y)
}
