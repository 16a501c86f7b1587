// What's the same in every van: the camera, and the view that the fleet keeps clear for drivers.
import json { Json }
import ./cone { FieldOfView }
import ./geometry { Point, Rect }

// The largest body still fits on a sheet of paper at full size.
pub type BodyWidth = Int where 20 <= it <= 160, "Enter 20 to 160 mm."
pub type BodyHeight = Int where 20 <= it <= 120, "Enter 20 to 120 mm."
pub type Depth = Int where 10 <= it <= 150, "Enter 10 to 150 mm."
pub type LensOffset = Int where -80 <= it <= 80, "Enter -80 to 80 mm."
pub type Slack = Int where 0 <= it <= 2000, "Enter 0 to 2000 mm."

// The body is a box that lies flat on the glass. The lens is `lens_right` and `lens_down` from the
// middle of that box, as seen from the cab, and `lens_gap` in from the glass. It's aimed level and
// straight ahead.
pub data Camera is Json {
  width: BodyWidth,
  height: BodyHeight,
  depth: Depth,
  lens_right: LensOffset,
  lens_down: LensOffset,
  lens_gap: Depth,
  required_view: FieldOfView,
}

pub data Kit is Json { camera: Camera, driver_view: FieldOfView, cable_slack: Slack }
  where camera.holds_its_lens(), "needs its lens inside the camera's body"

// A lens that stuck out would hide more from a driver than the body does.
pub fn Camera.holds_its_lens(self) -> Bool {
  2 * @lens_right.abs() <= @width and 2 * @lens_down.abs() <= @height and @lens_gap <= @depth
}

// A camera's position is always the middle of its body.
pub fn Camera.body(self, at: Point) -> Rect { Rect.around(at, @width, @height) }

pub fn Camera.lens(self, at: Point) -> Point {
  Point { x: at.x + @lens_right, y: at.y + @lens_down }
}
