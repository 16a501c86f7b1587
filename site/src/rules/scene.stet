// A van and a kit, with all that can be worked out before the camera has a position.
import ./between { Line }
import ./cone { Cone, footprint_limit }
import ./kit { Kit }
import ./parked { Arm }
import ./patch { Patch }
import ./van { Driver, Eye, Van }
import ./wipers { Sweep }

// `view` is where the required view passes through the glass, measured from the lens. `eyes` has
// none for a driver who doesn't look through the glass, and `lines` join each two who do.
pub type Scene {
  pub readonly van: Van,
  pub readonly kit: Kit,
  pub readonly sweeps: List<Sweep>,
  pub readonly arms: List<Arm>,
  pub readonly eyes: List<Eye?>,
  pub readonly lines: List<Line>,
  pub readonly driver_cone: Cone,
  pub readonly lens_cone: Cone,
  pub readonly view: Patch,
}
  claim @sweeps.size == @van.wipers.size and @eyes.size == @van.drivers.size
  claim every i, sweep in @sweeps { sweep == @van.wipers[i].sweep(@van.glass) }
  claim @arms.size == @van.wipers.size
  claim every i, arm in @arms { arm.stands_for(@van.wipers[i], @van.glass) }
  claim every i, eye in @eyes { eye == seated_eye(@van.drivers[i], @van) }
  claim every line in @lines { line.joins_drivers(@van) }
  claim every line: Line {
    if line.joins_drivers(@van) { @lines.has(line) }
  }
  claim @driver_cone == Cone(@kit.driver_view, @van.glass.slope)
  claim @lens_cone == Cone(@kit.camera.required_view, @van.glass.slope)
  claim every strip in @view.strips { @lens_cone.sees_all(strip, @kit.camera.lens_gap) }
  claim every x: Int, y: Int {
    if y.abs() <= footprint_limit and @lens_cone.sees(x, y, -@kit.camera.lens_gap) {
      any strip in @view.strips { strip.has(x, y) }
    }
  }

pub fn Scene.new(van: Van, kit: Kit) -> Scene {
  claim result.van == van and result.kit == kit

  lens_cone = Cone(kit.camera.required_view, van.glass.slope)
  strips = lens_cone.footprint(kit.camera.lens_gap)
  Scene {
    van,
    kit,
    sweeps: van.wipers.map(wiper => wiper.sweep(van.glass)),
    arms: van.wipers.map(wiper => Arm(wiper, van.glass)),
    eyes: van.drivers.map(driver => seated_eye(driver, van)),
    lines: between.lines(van),
    driver_cone: Cone(kit.driver_view, van.glass.slope),
    lens_cone,
    view: Patch.of(strips) else panic("even the narrowest view is a millimeter tall"),
  }
}

fn seated_eye(driver: Driver, van: Van) -> Eye? {
  if driver.looks_through(van.glass) { driver.eye(van.glass) } else { none }
}
