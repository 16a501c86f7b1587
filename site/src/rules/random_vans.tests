// Vans and kits of every shape. Unlike those that Stet generates, most of these have wipers that
// reach the glass and drivers who look through it, so each rule has an edge to find.
import random { Rng }
import ./areas { Area, AreaKind }
import ./cone { FieldOfView }
import ./geometry { Point }
import ./glass { Glass, Side }
import ./kit { Camera, Kit }
import ./van { Driver, Mirror, Power, Van }
import ./wipers { Wiper }

pub fn random_van(edit rng: Rng) -> Van {
  glass = Glass {
    top_width: rng.between(600, 2600),
    bottom_width: rng.between(600, 2600),
    height: rng.between(300, 1400),
    slope: rng.between(20, 90),
    tint: max(0, rng.between(-80, 300)),
  }

  var wipers = List<Wiper>(), drivers = List<Driver>()
  for _ in 0..rng.between(1, 3) { wipers.push(random_wiper(edit rng, glass)) }
  for _ in 0..rng.between(1, 3) { drivers.push(random_driver(edit rng, glass)) }
  spot = random_point(edit rng, glass)
  mirror = Mirror {
    across: spot.x,
    down: spot.y,
    width: rng.between(20, 800),
    height: rng.between(20, 400),
    is_fitted: rng.chance(0.9),
  }

  power = Power { side: Side.all[rng.below(2)], run: rng.between(0, 9000) }
  Van { glass, wipers, mirror, drivers, power }
}

// These may overlap, or hang over the edge.
pub fn random_areas(edit rng: Rng, glass: Glass, count: Int) -> List<Area> {
  var areas = List<Area>()
  for i in 0..count {
    spot = random_point(edit rng, glass)
    areas.push(Area {
      name: "Area {i + 1}",
      kind: AreaKind.all[rng.below(3)],
      across: spot.x,
      down: spot.y,
      width: rng.between(10, 600),
      height: rng.between(10, 400),
      margin: max(0, rng.between(-100, 200)),
    })
  }

  areas
}

fn random_wiper(edit rng: Rng, glass: Glass) -> Wiper {
  reach = rng.between(200, glass.height + 200)
  Wiper {
    across: random_point(edit rng, glass).x,
    drop: rng.between(-200, min(400, reach / 3)),
    reach,
    blade: min(1200, rng.between(reach / 2, reach + 50)),
    rests_to: Side.all[rng.below(2)],
    rest_angle: rng.between(-30, 90),
    sweep_angle: min(180, rng.between(10, 200)),
  }
}

// A few of these are too high, too far forward or too far to one side.
fn random_driver(edit rng: Rng, glass: Glass) -> Driver {
  (slope, along) = (F64(glass.slope).to_radians(), F64(glass.height) * 1.1 * rng.float())
  Driver {
    name: "Driver",
    across: random_point(edit rng, glass).x,
    height: (along * slope.sin()).to_int_clamped(0, 1400),
    setback: (along * slope.cos() + F64(rng.between(-50, 1100))).to_int_clamped(200, 2500),
  }
}

pub fn random_kit(edit rng: Rng) -> Kit {
  (width, height, depth) = (rng.between(20, 160), rng.between(20, 120), rng.between(10, 150))
  camera = Camera {
    width,
    height,
    depth,
    lens_right: rng.between(-width / 2, width / 2),
    lens_down: rng.between(-height / 2, height / 2),
    lens_gap: rng.between(10, depth),
    required_view: random_field(edit rng),
  }

  Kit { camera, driver_view: random_field(edit rng), cable_slack: rng.between(0, 2000) }
}

// Narrow views are the likelier, since few positions suit a wide one.
fn random_field(edit rng: Rng) -> FieldOfView {
  steepest = if rng.chance(0.3) { 45 } else { 18 }
  FieldOfView {
    side: rng.between(3, 75),
    up: rng.between(3, steepest),
    down: rng.between(3, steepest),
  }
}

pub fn random_point(edit rng: Rng, glass: Glass) -> Point {
  half = max(glass.top_width, glass.bottom_width) / 2
  Point { x: rng.between(-half, half), y: rng.between(0, glass.height) }
}
