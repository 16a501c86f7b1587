// What's measured in each model of van.
import json { Json }
import ./areas { Area, Areas }
import ./geometry { Angle, Point, Rect, ratio_scale, unscaled }
import ./glass { Across, Glass, Side }
import ./names { Name }
import ./wipers { Wiper }

pub type MirrorDrop = Int where 0 <= it <= 1400, "Enter 0 to 1400 mm."
pub type MirrorSize = Int where 20 <= it <= 800, "Enter 20 to 800 mm."
pub type EyeHeight = Int where 0 <= it <= 1400, "Enter 0 to 1400 mm."
pub type EyeSetback = Int where 200 <= it <= 2500, "Enter 200 to 2500 mm."
pub type CableRun = Int where 0 <= it <= 9000, "Enter 0 to 9000 mm."

// The glass that the mirror and its foot cover. `down` is from the top edge to its middle.
pub data Mirror is Json {
  across: Across,
  down: MirrorDrop,
  width: MirrorSize,
  height: MirrorSize,
  is_fitted: Bool = true,
}

// The eyes are `height` above the glass's bottom edge and `setback` behind it, plumb and level.
pub data Driver is Json { name: Name, across: Across, height: EyeHeight, setback: EyeSetback }

// The cable leaves the glass at the bottom corner on this side, and then has `run` still to go.
pub data Power is Json { side: Side, run: CableRun }

// Without a driver, a camera could go anywhere, so a van always has one.
pub data Van is Json {
  glass: Glass,
  wipers: List<Wiper>,
  mirror: Mirror,
  areas: Areas = [],
  drivers: List<Driver>,
  power: Power,
} where not wipers.is_empty() and not drivers.is_empty(), "needs a wiper and a driver"

// A driver's eyes, as the nearest point in the plane of the glass and the distance in from it.
pub data Eye { over: Point, inward: Int }

// The same before rounding, with `ratio_scale` parts to the millimeter.
pub data ExactEye { x: Int, y: Int, inward: Int }

pub fn Van.area_names(self) -> List<Name> { @areas.map(area => area.name) }

// The new area's measurements are only something to start from.
pub fn Van.add_area(edit self) {
  name = names.for_new_area(@area_names())
  @areas.push(Area { name, kind: :fitting, across: 250, down: 100, width: 100, height: 60 })
}

// The new driver starts with the first one's eyes.
pub fn Van.add_driver(edit self) {
  @drivers.push(Driver { ..@drivers[0], name: names.for_new_driver(@drivers.size) })
}

pub fn Mirror.rect(self) -> Rect? {
  if not @is_fitted { return none }
  Rect.around(Point { x: @across, y: @down }, @width, @height)
}

pub fn Driver.exact_eye(self, glass: Glass) -> ExactEye {
  Angle { cos, sin } = Angle.of_degrees(glass.slope)
  ExactEye {
    x: @across * ratio_scale,
    y: glass.height * ratio_scale - (@setback * cos + @height * sin),
    inward: @setback * sin - @height * cos,
  }
}

pub fn Driver.eye(self, glass: Glass) -> Eye {
  exact = @exact_eye(glass)
  Eye { over: Point { x: @across, y: -unscaled(-exact.y) }, inward: unscaled(exact.inward) }
}

// Whether the driver is behind the glass, and sees through it when looking straight ahead. If not,
// a measurement is wrong, and no camera would ever seem to be in the way.
pub fn Driver.looks_through(self, glass: Glass) -> Bool {
  y = glass.height - @height * ratio_scale / Angle.of_degrees(glass.slope).sin
  @eye(glass).inward > 0 and glass.holds(Rect { left: @across, right: @across, top: y, bottom: y })
}

test "an eye is placed by the slope of the glass" {
  glass = Glass { top_width: 1400, bottom_width: 1400, height: 1000, slope: 30, tint: 0 }
  driver = Driver { name: "Ada", across: -400, height: 200, setback: 1000 }
  expect driver.eye(glass)
    == Eye { over: Point { x: -400, y: 1000 - 866 - 100 }, inward: 500 - 173 }
  expect driver.looks_through(glass)
  expect not Driver { ..driver, setback: 340 }.looks_through(glass)
  expect not Driver { ..driver, height: 510 }.looks_through(glass)
  expect not Driver { ..driver, across: -710 }.looks_through(glass)
}
