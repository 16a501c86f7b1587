// The fleet that a first visit shows. These vans are made up, and the last has no position that
// works.
import ./cone { FieldOfView }
import ./fleet { Fleet, Model }
import ./glass { Glass }
import ./kit { Camera, Kit }
import ./van { Driver, Mirror, Power, Van }
import ./wipers { Wiper }

pub const sample_kit = Kit {
  camera: Camera {
    width: 110,
    height: 64,
    depth: 46,
    lens_right: 0,
    lens_down: 12,
    lens_gap: 40,
    required_view: FieldOfView { side: 40, up: 12, down: 15 },
  },
  driver_view: FieldOfView { side: 45, up: 7, down: 10 },
  cable_slack: 300,
}

pub const panel_van = Van {
  glass: Glass { top_width: 1400, bottom_width: 1680, height: 1000, slope: 48, tint: 120 },
  wipers: [
    Wiper {
      across: -620,
      drop: 50,
      reach: 980,
      blade: 700,
      rests_to: :right,
      rest_angle: 6,
      sweep_angle: 86,
    },
    Wiper {
      across: -100,
      drop: 60,
      reach: 940,
      blade: 650,
      rests_to: :right,
      rest_angle: 8,
      sweep_angle: 92,
    },
  ],
  mirror: Mirror { across: 0, down: 110, width: 230, height: 70 },
  drivers: [
    Driver { name: "Short driver", across: -420, height: 300, setback: 1020 },
    Driver { name: "Average driver", across: -420, height: 365, setback: 1120 },
    Driver { name: "Tall driver", across: -420, height: 430, setback: 1220 },
  ],
  power: Power { side: :left, run: 600 },
}

const city_van = Van {
  glass: Glass { top_width: 1160, bottom_width: 1440, height: 920, slope: 36, tint: 90 },
  wipers: [
    Wiper {
      across: -480,
      drop: 40,
      reach: 880,
      blade: 650,
      rests_to: :right,
      rest_angle: 5,
      sweep_angle: 88,
    },
    Wiper {
      across: 480,
      drop: 40,
      reach: 880,
      blade: 650,
      rests_to: :left,
      rest_angle: 9,
      sweep_angle: 84,
    },
  ],
  mirror: Mirror { across: 0, down: 120, width: 220, height: 70 },
  drivers: [
    Driver { name: "Short driver", across: -360, height: 210, setback: 1080 },
    Driver { name: "Tall driver", across: -360, height: 310, setback: 1260 },
  ],
  power: Power { side: :right, run: 450 },
}

const step_van = Van {
  glass: Glass { top_width: 1700, bottom_width: 1780, height: 820, slope: 76, tint: 190 },
  wipers: [
    Wiper {
      across: -560,
      drop: 40,
      reach: 740,
      blade: 520,
      rests_to: :right,
      rest_angle: 6,
      sweep_angle: 100,
    },
    Wiper {
      across: 120,
      drop: 40,
      reach: 740,
      blade: 520,
      rests_to: :right,
      rest_angle: 24,
      sweep_angle: 96,
    },
  ],
  mirror: Mirror { across: 0, down: 100, width: 230, height: 70, is_fitted: false },
  drivers: [
    Driver { name: "Short driver", across: -380, height: 260, setback: 1150 },
    Driver { name: "Tall driver", across: -380, height: 450, setback: 1380 },
  ],
  power: Power { side: :left, run: 900 },
}

pub fn sample_fleet() -> Fleet {
  Fleet {
    kit: sample_kit,
    models: [
      Model { id: 1, name: "Panel van", van: panel_van },
      Model { id: 2, name: "City van", van: city_van },
      Model { id: 3, name: "Step van", van: step_van },
    ],
  }
}
