// What it means for a position to pass, said point by point. Nothing here ever runs. checks.stet
// gets the same answers quickly, and is proved to.
//
// The body, the lens, the mirror and the areas are placed from their measurements, and not by the
// functions that the checks call. Otherwise one slip would move both the check and its rule.
import ./areas { Area }
import ./cone { footprint_limit }
import ./geometry { Point }
import ./parked { Arm }
import ./scene { Scene }
import ./van { Eye }
import ./wipers { is_swept }

pub spec fn passes(scene: Scene, at: Point) -> Bool {
  (every wiper in 0..scene.van.wipers.size { blade_fits(scene, wiper) })
    and body_is_on_glass(scene, at)
    and is_clear_of_mirror(scene, at)
    and (every area in 0..scene.van.areas.size { is_clear_of_area(scene, at, area) })
    and view_is_untinted(scene, at)
    and view_is_wiped(scene, at)
    and view_avoids_wipers(scene, at)
    and every driver in 0..scene.van.drivers.size { spares_driver(scene, at, driver) }
    and spares_drivers_between(scene, at)
}

// The wiper's blade is no longer than the way from its pivot to its tip.
pub spec fn blade_fits(scene: Scene, wiper: Size) -> Bool {
  wiper < scene.van.wipers.size and scene.van.wipers[wiper].blade <= scene.van.wipers[wiper].reach
}

// Whether the camera has to see through the glass at this offset from its lens.
pub spec fn is_required(scene: Scene, right: Int, down: Int) -> Bool {
  down.abs() <= footprint_limit and scene.lens_cone.sees(right, down, -scene.kit.camera.lens_gap)
}

pub spec fn view_is_wiped(scene: Scene, at: Point) -> Bool {
  opaque
  (x, y) = lens_of(scene, at)
  every right: Int, down: Int {
    if is_required(scene, right, down) { is_wiped(scene, x + right, y + down) }
  }
}

pub spec fn is_wiped(scene: Scene, x: Int, y: Int) -> Bool {
  scene.van.glass.has(x, y) and is_swept(scene.sweeps, x, y)
}

// The required view is more than 10 mm from every parked wiper.
pub spec fn view_avoids_wipers(scene: Scene, at: Point) -> Bool {
  opaque
  every arm in scene.arms { view_avoids_arm(scene, at, arm) }
}

pub spec fn view_avoids_arm(scene: Scene, at: Point, arm: Arm) -> Bool {
  (x, y) = lens_of(scene, at)
  every right: Int, down: Int {
    if is_required(scene, right, down) { not arm.is_near(x + right, y + down, 10) }
  }
}

pub spec fn view_is_untinted(scene: Scene, at: Point) -> Bool {
  opaque
  (_, y) = lens_of(scene, at)
  every right: Int, down: Int {
    if is_required(scene, right, down) { not scene.van.glass.is_tinted(y + down) }
  }
}

// No point of the camera's body, from the glass to its back, is in the driver's protected view.
pub spec fn spares_driver(scene: Scene, at: Point, driver: Int) -> Bool {
  opaque
  some(some(eye)) = scene.eyes.get(driver) else return false
  spares_eye(scene, at, eye)
}

// The same for each eye on the line between any two drivers.
pub spec fn spares_drivers_between(scene: Scene, at: Point) -> Bool {
  opaque
  every line in scene.lines {
    every eye: Eye {
      if line.has(eye) { spares_eye(scene, at, eye) }
    }
  }
}

pub spec fn spares_eye(scene: Scene, at: Point, eye: Eye) -> Bool {
  every x: Int, y: Int, depth: Int {
    if is_near_body(scene, at, 0, x, y) and 0 <= depth <= scene.kit.camera.depth {
      not scene.driver_cone.sees(x - eye.over.x, y - eye.over.y, depth - eye.inward)
    }
  }
}

// There's glass for 20 mm around the body.
pub spec fn body_is_on_glass(scene: Scene, at: Point) -> Bool {
  opaque
  every x: Int, y: Int {
    if is_near_body(scene, at, 20, x, y) { scene.van.glass.has(x, y) }
  }
}

// The mirror is more than 10 mm from the body, and out of the required view.
pub spec fn is_clear_of_mirror(scene: Scene, at: Point) -> Bool {
  opaque
  body_avoids_mirror(scene, at) and view_avoids_mirror(scene, at)
}

pub spec fn body_avoids_mirror(scene: Scene, at: Point) -> Bool {
  every x: Int, y: Int {
    if is_near_body(scene, at, 10, x, y) { not is_under_mirror(scene, x, y) }
  }
}

pub spec fn view_avoids_mirror(scene: Scene, at: Point) -> Bool {
  (x, y) = lens_of(scene, at)
  every right: Int, down: Int {
    if is_required(scene, right, down) { not is_under_mirror(scene, x + right, y + down) }
  }
}

pub spec fn is_under_mirror(scene: Scene, x: Int, y: Int) -> Bool {
  mirror = scene.van.mirror
  mirror.is_fitted
    and (x - mirror.across).abs() <= (mirror.width + 1) / 2
    and (y - mirror.down).abs() <= (mirror.height + 1) / 2
}

// The area is more than its "Keep clear by" from the body. Unless it's a no-mount zone, it's also
// out of the required view.
pub spec fn is_clear_of_area(scene: Scene, at: Point, i: Int) -> Bool {
  opaque
  area = scene.van.areas.get(i) else return false
  body_avoids_area(scene, at, area) and view_avoids_area(scene, at, area)
}

pub spec fn body_avoids_area(scene: Scene, at: Point, area: Area) -> Bool {
  every x: Int, y: Int {
    if is_near_body(scene, at, area.margin, x, y) { not is_in_area(area, x, y) }
  }
}

pub spec fn view_avoids_area(scene: Scene, at: Point, area: Area) -> Bool {
  (x, y) = lens_of(scene, at)
  area.kind == :no_mount or every right: Int, down: Int {
    if is_required(scene, right, down) { not is_in_area(area, x + right, y + down) }
  }
}

pub spec fn is_in_area(area: Area, x: Int, y: Int) -> Bool {
  (x - area.across).abs() <= (area.width + 1) / 2 and (y - area.down).abs() <= (area.height + 1) / 2
}

spec fn lens_of(scene: Scene, at: Point) -> (Int, Int) {
  (at.x + scene.kit.camera.lens_right, at.y + scene.kit.camera.lens_down)
}

// Whether a point of the glass is under the camera's body, or within `margin` of it.
pub spec fn is_near_body(scene: Scene, at: Point, margin: Int, x: Int, y: Int) -> Bool {
  camera = scene.kit.camera
  (x - at.x).abs() <= (camera.width + 1) / 2 + margin
    and (y - at.y).abs() <= (camera.height + 1) / 2 + margin
}
