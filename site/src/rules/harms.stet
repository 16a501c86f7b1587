// What must never happen to the people who rely on a template. These claims start from the
// measurements as they were entered, so they'd fail if a driver or a wiper got lost on the way.
import ./cone { Cone, footprint_limit }
import ./geometry { Point }
import ./plan { Plan }
import ./requirements

// No listed driver has any part of a camera in their protected view.
pub proof fn no_driver_is_blocked(plan: Plan, at: Point, i: Size, part: Point, depth: Size) {
  spec van = plan.model.van
  spec kit = plan.scene.kit

  require plan.outcome == :template(at) and i < van.drivers.size
  require 2 * (part.x - at.x).abs() <= kit.camera.width
    and 2 * (part.y - at.y).abs() <= kit.camera.height
  require depth <= kit.camera.depth

  spec eye = van.drivers[i].eye(van.glass)
  claim van.drivers[i].looks_through(van.glass)
  claim not Cone(kit.driver_view, van.glass.slope)
    .sees(part.x - eye.over.x, part.y - eye.over.y, depth - eye.inward)

  prove requirements.spares_driver(plan.scene, at, i)
  prove plan.scene.eyes[i] is not none
  prove plan.scene.eyes[i] == some(eye)
  prove requirements.is_near_body(plan.scene, at, 0, part.x, part.y)
}

// No camera has to film through trim, tint or dirt.
pub proof fn no_camera_is_blinded(plan: Plan, at: Point, right: Int, down: Int) {
  spec van = plan.model.van
  spec camera = plan.scene.kit.camera

  require plan.outcome == :template(at) and down.abs() <= footprint_limit
  require Cone(camera.required_view, van.glass.slope).sees(right, down, -camera.lens_gap)

  spec x = at.x + camera.lens_right + right
  spec y = at.y + camera.lens_down + down
  claim van.glass.has(x, y) and (van.glass.tint == 0 or y > van.glass.tint)
  claim any wiper in van.wipers { wiper.sweep(van.glass).has(x, y) }

  prove requirements.is_required(plan.scene, right, down)
  prove requirements.is_wiped(plan.scene, x, y)
  if plan.scene.sweeps.find_where(sweep => sweep.has(x, y)) is some(i) {
    prove van.wipers[i].sweep(van.glass) == plan.scene.sweeps[i]
  }
}
