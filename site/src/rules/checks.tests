import ./areas { AreaKind }
import ./fixtures { area, plain_kit, tinted_van, upright_van }
import ./glass { Glass }
import ./kit { Camera, Kit }
import ./van { Driver, Mirror, Van }
import ./wipers { Wiper }

fn broken(x: Int, y: Int, van: Van = upright_van, camera: Camera = plain_kit.camera) -> List<Rule> {
  scene = Scene(van, Kit { ..plain_kit, camera })
  rules(scene).filter(rule => not keeps(scene, Point { x, y }, rule))
}

test "the view has to clear the tinted band, though the body needn't" {
  expect broken(200, 158) == []
  expect broken(200, 157) == [:tint]
  expect broken(200, 157, van: tinted_van(0)) == []
}

test "the view's far corner has to be wiped" {
  // That corner is 540 mm across and 720 mm up from the pivot, which is just the blade's 900 mm.
  expect broken(520, 287) == []
  expect broken(521, 287) == [:wiped]
}

test "the view keeps over 10 mm from a parked wiper, from its pivot to its tip" {
  // This wiper stands at x = 300, from the bottom edge up to y = 240. Its blade is only the top 100
  // mm of that.
  mast = Wiper {
    ..upright_van.wipers[0],
    across: 300,
    drop: 0,
    reach: 760,
    blade: 100,
    rest_angle: 90,
  }

  van = Van { ..upright_van, wipers: upright_van.wipers + [mast] }
  expect broken(330, 900, van: van) == [:parked] and broken(331, 900, van: van) == []
  expect broken(270, 900, van: van) == [:parked] and broken(269, 900, van: van) == []
  expect broken(300, 219, van: van) == [:parked] and broken(300, 218, van: van) == []

  // The view's corner is 6 mm across and 8 mm up from the tip, and then 7 and 8.
  expect broken(326, 221, van: van) == [:parked] and broken(327, 221, van: van) == []
}

test "a wiper parks on the side that it points to" {
  // This one passes through y = 900 at 373 mm from its pivot.
  arm = Wiper { ..upright_van.wipers[0], rests_to: :left, rest_angle: 15 }
  van = Van { ..upright_van, wipers: upright_van.wipers + [arm] }
  expect broken(-375, 900, van: van) == [:parked] and broken(375, 900, van: van) == []
}

test "the view follows a lens that's off center" {
  camera = Camera { ..plain_kit.camera, lens_right: 30, lens_down: 10 }
  expect broken(490, 277, camera: camera) == []
  expect broken(491, 277, camera: camera) == [:wiped]
}

test "the body keeps its distance from the mirror and the edge" {
  expect broken(161, 200) == [] and broken(160, 200) == [:mirror]
  expect broken(0, 200, van: Van {
    ..upright_van,
    mirror: Mirror { ..upright_van.mirror, is_fitted: false },
  }) == []

  expect broken(500, 950) == [] and broken(500, 951) == [:on_glass]
}

test "a mirror that's off center bars its own side, and not the other" {
  // This mirror covers 200 to 400 mm right of center, and 180 to 220 mm down.
  van = Van { ..upright_van, mirror: Mirror { across: 300, down: 200, width: 200, height: 40 } }
  expect broken(300, 200, van: van) == [:mirror] and broken(-300, 200, van: van) == []
  expect broken(139, 200, van: van) == [] and broken(140, 200, van: van) == [:mirror]
  expect broken(300, 261, van: van) == [] and broken(300, 260, van: van) == [:mirror]
}

test "a view that's wider than the body can't look through the mirror" {
  camera = Camera { ..plain_kit.camera, width: 20, lens_gap: 40 }
  expect broken(141, 180, camera: camera) == [] and broken(140, 180, camera: camera) == [:mirror]
}

test "the body is more than its own margin from an area of any kind, across or down" {
  // This area covers 380 to 420 mm right of center, and 190 to 210 mm down.
  (kind, margin) = (each(AreaKind.fitting, :sticker, :no_mount), each(0, 25))
  van = Van { ..upright_van, areas: [area("Tag", kind, (400, 200), (40, 20), margin: margin)] }
  (left, below) = (330 - margin, 240 + margin)
  expect broken(left, below, van: van) == [:area(0)] and broken(-left, below, van: van) == []
  expect broken(left - 1, below, van: van) == [] and broken(left, below + 1, van: van) == []
}

test "the view only has to miss an area itself, and may cross a no-mount zone" {
  // The view reaches 40 mm to each side, which is 30 mm past the body.
  camera = Camera { ..plain_kit.camera, width: 20, lens_gap: 40 }
  kind = each(AreaKind.fitting, :sticker, :no_mount)
  van = Van { ..upright_van, areas: [area("Tag", kind, (400, 250), (40, 20), margin: 20)] }
  expect broken(339, 250, van: van, camera: camera) == []
  expect broken(340, 250, van: van, camera: camera).is_empty() == (kind == :no_mount)
}

test "each driver is checked" {
  // The tall driver's view runs from y = 323.7 to 767.9, and the short one's from 594.2 to 860.8.
  expect broken(-400, 293) == []
  expect broken(-400, 294) == [:driver(1), :between]
  expect broken(-400, 700) == [:driver(0), :driver(1), :between]
  expect broken(-400, 890) == [:driver(0), :between]
  expect broken(650, 600) == [:driver(1), :between] and broken(651, 600) == []

  // The line between them is rounded outward, which here costs a millimeter.
  expect broken(-400, 891) == [:between] and broken(-400, 892) == []
}

// On upright glass, this driver's view is 400 mm to each side, 70.5 above the eyes and 107.2 below.
fn sitting(across: Int, y: Int) -> Driver {
  Driver { name: "Ada", across, height: 1000 - y, setback: 400 }
}

test "the line between two drivers is protected, and not the box around it" {
  // The body's bottom is at y = 530. The lowest eyes that see it are at x = 200.5 and y = 600.5.
  (high, low) = (sitting(-300, 100), sitting(500, 900))
  van = Van { ..upright_van, drivers: each([high, low], [low, high]) }
  expect broken(650, 500, van: van) == [:between] and broken(653, 500, van: van) == []
}

test "each two drivers have a line, whether or not they're listed together" {
  (high, low, aside) = (sitting(-700, 100), sitting(-700, 900), sitting(700, 100))
  van = Van {
    ..upright_van,
    drivers: each([high, aside, low], [aside, low, high], [low, high, aside]),
  }

  expect [(-650, 600), (0, 690), (200, 235)].all(((x, y)) => broken(x, y, van: van).has(:between))
  expect broken(450, 750, van: van) == []
}

test "a driver who doesn't look through the glass has no line, but the others keep theirs" {
  (high, low) = (sitting(0, 100), sitting(0, 900))
  slip = Driver { ..high, height: 1300 }
  expect broken(0, 500, van: Van { ..upright_van, drivers: [slip, low] }) == [:driver(0)]
  expect broken(0, 500, van: Van { ..upright_van, drivers: [high, slip, low] })
    == [:driver(1), :between]
}

test "on sloping glass, a deep body hangs into a view that a shallow one clears" {
  // The view's top meets this glass at y = 307.1, and each millimeter of depth costs 0.7 of that.
  van = Van {
    ..upright_van,
    glass: Glass { ..upright_van.glass, slope: 45 },
    drivers: [Driver { name: "Ada", across: -400, height: 400, setback: 1000 }],
  }

  expect broken(-300, 245, van: van) == []
  expect broken(-300, 245, van: van, camera: Camera { ..plain_kit.camera, depth: 60 })
    == [:driver(0)]
}

test "nothing passes for a driver whose eyes were measured above the glass" {
  van = Van {
    ..upright_van,
    drivers: [Driver { name: "Ada", across: -400, height: 1300, setback: 800 }],
  }

  expect broken(500, 900, van: van) == [:driver(0)]
}

test "any van and kit can be judged" (van: Van, kit: Kit, x: i16, y: i16) {
  (scene, at) = (Scene(van, kit), Point { x, y })
  expect passes(scene, at) == rules(scene).all(rule => keeps(scene, at, rule))
}
