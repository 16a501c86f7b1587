// A van and a kit whose answers can be worked out by hand.
import ./areas { Area, AreaKind }
import ./cone { FieldOfView }
import ./glass { Glass }
import ./kit { Camera, Kit }
import ./van { Driver, Mirror, Power, Van }
import ./wipers { Wiper }

// The glass is upright, and its one blade clears from 200 to 900 mm around the bottom's middle.
// The short driver's eyes are level with y = 700, and the tall one's with y = 500.
pub const upright_van = Van {
  glass: Glass { top_width: 1600, bottom_width: 1600, height: 1000, slope: 90, tint: 150 },
  wipers: [
    Wiper {
      across: 0,
      drop: 0,
      reach: 900,
      blade: 700,
      rests_to: :right,
      rest_angle: 0,
      sweep_angle: 180,
    },
  ],
  mirror: Mirror { across: 0, down: 150, width: 200, height: 100 },
  drivers: [
    Driver { name: "Short", across: -400, height: 300, setback: 600 },
    Driver { name: "Tall", across: -400, height: 500, setback: 1000 },
  ],
  power: Power { side: :left, run: 700 },
}

pub fn tinted_van(tint: Int) -> Van {
  Van { ..upright_van, glass: Glass { ..upright_van.glass, tint } }
}

// On upright glass, the required view is 20 mm to each side of the lens, 7 above and 11 below.
pub const plain_kit = Kit {
  camera: Camera {
    width: 100,
    height: 60,
    depth: 40,
    lens_right: 0,
    lens_down: 0,
    lens_gap: 20,
    required_view: FieldOfView { side: 45, up: 20, down: 30 },
  },
  driver_view: FieldOfView { side: 45, up: 10, down: 15 },
  cable_slack: 300,
}

// `middle` is across and down, and `size` is the width and the height.
pub fn area(
  name: Str,
  kind: AreaKind,
  middle: (Int, Int),
  size: (Int, Int),
  margin: Int = 10,
) -> Area {
  Area { name, kind, across: middle.0, down: middle.1, width: size.0, height: size.1, margin }
}
