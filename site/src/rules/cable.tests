import random
import ./areas { Area }
import ./checks
import ./fixtures { area, plain_kit, upright_van }
import ./glass { Glass }
import ./kit { Camera, Kit }
import ./random_vans { random_areas, random_kit, random_point, random_van }
import ./samples { panel_van, sample_fleet, sample_kit }
import ./sight { crosses_a_view, crosses_picture }
import ./survey { Survey }
import ./tracer
import ./van { Driver, Mirror, Power }
import ./ways { sidestep }

// Each pillar is 1,020 mm long, rounded up from 1,019.8.
const tapered_van = Van { ..upright_van, glass: Glass { ..upright_van.glass, top_width: 1200 } }

fn lengths(van: Van, x: Int, y: Int) -> (List<Int>, Int) {
  cable = Cable(Scene(van, plain_kit), Point { x, y })
  (cable.legs.map(leg => Int(leg.length)), cable.length)
}

test "a high camera's cable follows the headliner and the pillar" {
  expect lengths(tapered_van, 200, 185) == ([185, 800, 1020, 700, 300], 3100)
  expect lengths(tapered_van, 200, 180) == ([180, 800, 1020, 700, 300], 3000)
}

test "the cable goes to the side that has the power" {
  van = Van { ..tapered_van, power: Power { side: :right, run: 50 } }
  expect lengths(van, 200, 180) == ([180, 400, 1020, 50, 300], 2000)
}

test "a low camera's cable follows the dash, so it doesn't cross the driver's view" {
  expect lengths(tapered_van, 200, 920) == ([80, 1000, 700, 300], 2100)
  expect not Cable(Scene(tapered_van, plain_kit), Point { x: 200, y: 920 }).is_in_view
}

test "a camera beyond the top edge's end is wired to the corner" {
  expect lengths(tapered_van, -630, 400) == ([402, 0, 1020, 700, 300], 2500)
}

test "beside every driver's view, a cable goes to the nearer edge" {
  expect lengths(upright_van, 700, 500) == ([500, 1500, 1000, 700, 300], 4000)
  expect lengths(upright_van, 700, 505) == ([495, 1500, 700, 300], 3000)
}

test "a cable goes the long way round if the short way is through a driver's view" {
  // The tall driver's view widens down the glass, and takes in x = 560 from about y = 630.
  cable = Cable(Scene(panel_van, sample_kit), Point { x: 560, y: 520 })
  expect cable.route[1] == Point { x: 560, y: 0 } and not cable.is_in_view

  // This camera is in the top half, but under a view that runs from y = 29.5 to 207.2.
  van = Van {
    ..upright_van,
    drivers: [Driver { name: "Ada", across: 0, height: 900, setback: 400 }],
  }

  expect lengths(van, 400, 300) == ([700, 1200, 700, 300], 2900)
  expect lengths(van, 405, 300) == ([300, 1205, 1000, 700, 300], 3600)
}

test "a cable with a view above it and one below takes the short way, and says that it's in view" {
  high = Driver { name: "Ada", across: 0, height: 900, setback: 400 }
  van = Van { ..upright_van, drivers: [high, Driver { ..high, height: 300 }] }
  cable = Cable(Scene(van, plain_kit), Point { x: 200, y: 300 })
  expect cable.route[1] == Point { x: 200, y: 0 } and cable.is_in_view
}

test "a cable goes the long way round if only the drivers in between would see the short way" {
  // The two views are from 50 to 850 mm on each side, and run from y = 29.5 to 207.2.
  left = Driver { name: "Ada", across: -450, height: 900, setback: 400 }
  van = Van { ..upright_van, drivers: [left, Driver { ..left, across: 450 }] }
  expect lengths(van, 0, 300) == ([700, 800, 700, 300], 2500)
}

test "a cable goes round the camera's own view on its way down, on the power's side" {
  // The view is from 35 to 73 mm below the camera's middle, and up to 59 mm to each side.
  cable = Cable(Scene(panel_van, sample_kit), Point { x: 0, y: 850 })
  expect cable.route.map(bend => (bend.x, bend.y))
    == [(0, 850), (-69, 850), (-69, 1000), (-840, 1000)]
  expect cable.legs.map(leg => Int(leg.length)) == [69, 150, 771, 600, 300]
}

test "a cable meets the trim after one stretch, or after two if it steps aside" {
  landings = [(300, 150), (0, 200), (0, 850)].map(((x, y)) => {
    cable = Cable(Scene(panel_van, sample_kit), Point { x, y })
    end = cable.route[cable.trim_start()]
    (Int(cable.trim_start()), end.x, end.y)
  })

  expect landings == [(1, 300, 0), (2, -125, 0), (2, -69, 1000)]
}

test "a cable steps away from the power if that keeps it out of a driver's view" {
  cable = Cable(Scene(panel_van, sample_kit), Point { x: 570, y: 505 })
  expect cable.route[1] == Point { x: 639, y: 505 } and cable.route[2] == Point { x: 639, y: 1000 }
}

fn fitting(middle: (Int, Int), size: (Int, Int)) -> Area { area("Tag", :fitting, middle, size) }

fn route_in(van: Van, x: Int, y: Int, kit: Kit = plain_kit) -> List<(Int, Int)> {
  Cable(Scene(van, kit), Point { x, y }).route.map(bend => (bend.x, bend.y))
}

test "a cable keeps just 10 mm from a fitting, whatever the fitting's margin" {
  // This covers 380 to 420 mm right of center.
  van = Van {
    ..upright_van,
    areas: [Area { ..fitting((400, 20), (40, 20)), margin: each(0, 200) }],
  }

  expect route_in(van, 430, 280)[1] == (430, 0) and route_in(van, 429, 280)[1] == (370, 280)
}

test "a cable that would be filmed steps as far as it would without a small fitting" {
  // The view is from 35 to 73 mm below the camera's middle, and up to 59 mm to each side.
  kit = sample_kit
  small = Van { ..panel_van, areas: [fitting((0, 970), (20, 20))] }
  wide = Van { ..panel_van, areas: [fitting((0, 970), (200, 20))] }
  expect route_in(small, 0, 850, kit: kit)[1] == (-69, 850)
  expect route_in(wide, 0, 850, kit: kit)[1] == (-110, 850)
}

test "a cable that a fitting pushes into the picture goes on past that too" {
  // The view is from 20 to 60 mm left of the camera's middle, and runs 11 mm below the body.
  kit = Kit { ..plain_kit, camera: Camera { ..plain_kit.camera, lens_right: -40, lens_down: 30 } }
  van = Van { ..upright_van, areas: [fitting((400, 980), (40, 20))] }
  expect route_in(upright_van, 400, 900, kit: kit)[1] == (400, 1000)
  expect route_in(van, 400, 900, kit: kit)[1] == (330, 900)
}

test "a cable that can't get past on the glass goes to the other edge" {
  van = Van { ..upright_van, areas: [fitting((0, 20), (2600, 20))] }
  expect route_in(van, 700, 300) == [(700, 300), (700, 1000), (-800, 1000)]
}

test "a cable steps around a fitting even if the straight way is in a driver's view too" {
  // This view is up to 400 mm to each side, and runs from y = 29.5 to 207.2.
  van = Van {
    ..upright_van,
    drivers: [Driver { name: "Ada", across: 0, height: 900, setback: 400 }],
  }

  expect route_in(van, 380, 300)[1] == (380, 1000)
  expect route_in(Van { ..van, areas: [fitting((380, 100), (60, 20))] }, 380, 300)[1..3]
    == [(420, 300), (420, 0)]
}

test "with no clear way, a cable still steps aside for the picture, and names what that's near" {
  van = Van {
    ..panel_van,
    areas: [
      Area { ..fitting((-90, 850), (40, 20)), name: "Left" },
      Area { ..fitting((90, 850), (40, 20)), name: "Right" },
    ],
  }

  cable = Cable(Scene(van, sample_kit), Point { x: 0, y: 850 })
  expect cable.route[1] == Point { x: -69, y: 850 } and cable.passed == [:picture]
  expect cable.too_near.map(obstacle => obstacle.fitting) == [some("Left")]
}

test "wherever the camera passes in the samples, its cable stays on the glass and needs no warning" {
  set_time_limit(120s)
  fleet = sample_fleet()
  survey = Survey(Scene(fleet.models[each(0, 1)].van, fleet.kit))
  expect survey.workable.size > 2000
  for at in survey.workable {
    cable = Cable(survey.scene, at)
    expect not cable.is_in_view and not cable.is_in_picture and cable.too_near.is_empty()
    expect cable.route.all(
      bend => tracer.glass_room(survey.scene.van.glass, F64(bend.x), F64(bend.y)) >= 0.0
    )
  }
}

// By how much a straight stretch of cable is outside the view of every driver who's seated, and of
// everyone between them.
fn traced_gap(scene: Scene, from: Point, to: Point) -> F64 {
  var gap = tracer.gap_between(scene.van, eyes => gap_from(eyes, scene, from, to))
  for driver in scene.van.drivers {
    if not driver.looks_through(scene.van.glass) { continue }
    gap = min(gap, gap_from(tracer.eyes_of(driver), scene, from, to))
  }

  gap
}

fn gap_from(eyes: tracer.Place, scene: Scene, from: Point, to: Point) -> F64 {
  var gap = 10_000.0
  for step in 0..=700 {
    share = F64(step) / 700.0
    (x, y) = (F64(from.x) + F64(to.x - from.x) * share, F64(from.y) + F64(to.y - from.y) * share)
    gap = min(gap, tracer.outside_view(tracer.in_cab(scene.van.glass, x, y, 0.0), eyes, scene.kit))
  }

  gap
}

test "traced rays agree on whether a cable is in view, and the rest of it is on the trim" {
  var rng = random.new(2), in_view = 0, clear = 0
  for _ in 0..400 {
    van = random_van(edit rng)
    (scene, at) = (Scene(van, random_kit(edit rng)), random_point(edit rng, van.glass))
    cable = Cable(scene, at)
    landed = cable.trim_start()
    gap = min(
      traced_gap(scene, at, cable.route[1]),
      traced_gap(scene, cable.route[landed - 1], cable.route[landed]),
    )
    if not cable.is_in_view {
      expect gap > -2.0
      clear += 1
    } else if cable.route[1].x == at.x {
      expect gap < 2.0
      in_view += 1
    }

    turn = cable.route[1]
    if landed == 2 {
      expect tracer.glass_room(van.glass, F64(turn.x), F64(turn.y)) >= 0.0
    }

    for i in landed + 1..cable.route.size {
      (from, to) = (cable.route[i - 1], cable.route[i])
      (x, y) = (F64(from.x + to.x) / 2.0, F64(from.y + to.y) / 2.0)
      expect tracer.glass_room(van.glass, x, y).abs() <= 0.5
    }
  }

  expect in_view >= 20 and clear >= 20
}

// How far a cable reaches into the camera's required view, in degrees, once it's out from under the
// body. It's negative if the cable stays outside.
fn traced_intrusion(scene: Scene, cable: Cable) -> F64 {
  (pane, camera, at) = (scene.van.glass, scene.kit.camera, cable.route[0])
  (lens, field) = (tracer.lens_of(pane, camera, at), camera.required_view)
  var deepest = -90.0
  for i in 1..=cable.trim_start() {
    (from, to) = (cable.route[i - 1], cable.route[i])
    count = max(1, max((to.x - from.x).abs(), (to.y - from.y).abs()))
    for step in 0..=count {
      (x, y) = (from.x + (to.x - from.x) * step / count, from.y + (to.y - from.y) * step / count)
      if 2 * (x - at.x).abs() <= camera.width + 1 and 2 * (y - at.y).abs() <= camera.height + 1 {
        continue
      }

      deepest =
        max(deepest, tracer.degrees_inside(tracer.in_cab(pane, F64(x), F64(y), 0.0), lens, field))
    }
  }

  deepest
}

test "traced rays agree on whether a camera films its own cable" {
  var rng = random.new(3), filmed = 0, clear = 0
  for _ in 0..600 {
    van = random_van(edit rng)
    (scene, at) = (Scene(van, random_kit(edit rng)), random_point(edit rng, van.glass))
    cable = Cable(scene, at)
    intrusion = traced_intrusion(scene, cable)
    if not cable.is_in_picture {
      expect intrusion < 0.02
      clear += 1
    } else if cable.route[1].x == at.x {
      expect intrusion > -0.02
      filmed += 1
    }
  }

  expect filmed >= 20 and clear >= 20
}

// The mirror or a fitting, from its measurements.
data Thing { name: Text, across: Int, down: Int, width: Int, height: Int }

fn things_in(van: Van) -> List<Thing> {
  var things = List<Thing>()
  Mirror { across, down, width, height, is_fitted } = van.mirror
  if is_fitted {
    things.push(Thing { name: "Mirror", across, down, width, height })
  }

  for each_area in van.areas.filter(it => it.kind == :fitting) {
    things.push(Thing {
      name: each_area.name,
      across: each_area.across,
      down: each_area.down,
      width: each_area.width,
      height: each_area.height,
    })
  }

  things
}

// How near a stretch comes, across or down, to within a tenth of a millimeter.
fn Thing.distance(self, from: Point, to: Point) -> F64 {
  (first, last) = (
    tracer.Place { right: F64(from.x), up: F64(from.y), ahead: 0.0 },
    tracer.Place { right: F64(to.x), up: F64(to.y), ahead: 0.0 },
  )
  tracer.least_along(
    first,
    last,
    spot => max(
      (spot.right - F64(@across)).abs() - F64((@width + 1) / 2),
      (spot.up - F64(@down)).abs() - F64((@height + 1) / 2),
    ),
  )
}

test "on glass of every shape, a cable names just the things that it comes within 10 mm of" {
  var rng = random.new(5), named = 0, stepped = 0, slanting = 0
  for _ in 0..600 {
    bare = random_van(edit rng)
    van = Van { ..bare, areas: random_areas(edit rng, bare.glass, 8) }
    cable = Cable(Scene(van, random_kit(edit rng)), random_point(edit rng, van.glass))
    landed = cable.trim_start()
    (turn, end) = (cable.route[landed - 1], cable.route[landed])
    for thing in things_in(van) {
      distance = min(thing.distance(cable.route[0], turn), thing.distance(turn, end))
      is_named = cable.too_near.any(obstacle => (obstacle.fitting else "Mirror") == thing.name)
      expect if is_named { distance < 10.1 } else { distance >= 10.0 - 1e-6 }
    }

    if not cable.too_near.is_empty() { named += 1 }
    if cable.passed.any(it => it is :obstacle(_)) { stepped += 1 }
    if turn.x != end.x { slanting += 1 }
  }

  expect named >= 20 and stepped >= 20 and slanting >= 20
}

// A slow model of rule 6, for glass with upright sides. It finds a turn a millimeter at a time. It
// shares only the step past the picture, and the tests of the two kinds of view, which the rays
// check above.
fn modeled_way(scene: Scene, at: Point) -> (Point, Point)? {
  (van, things) = (scene.van, things_in(scene.van))
  (height, toward) = (Int(van.glass.height), van.power.side.sign)
  edges = if at.y <= height - at.y { [0, height] } else { [height, 0] }
  for y in edges {
    straight = Point { ..at, y }
    is_blocked = things.any(thing => thing.is_near(at, straight))
    if not is_blocked and crosses_a_view(scene, at, straight) { continue }
    for sign in [toward, -toward] {
      turn = modeled_turn(scene, at, y, sign)
      end = Point { ..turn, y }
      is_clear = [(at, turn), (turn, end)].all(
        ((from, to)) => not things.any(thing => thing.is_near(from, to))
          and not crosses_a_view(scene, from, to)
          and not crosses_picture(scene, at, from, to)
      )
      if is_clear and 2 * turn.x.abs() <= van.glass.top_width { return (turn, end) }
    }
  }

  none
}

fn Thing.is_near(self, from: Point, to: Point) -> Bool { @distance(from, to) < 9.5 }

fn modeled_turn(scene: Scene, at: Point, y: Int, sign: Int) -> Point {
  usual = sidestep(scene, at, if sign < 0 { :left } else { :right })
  var turn = at
  loop {
    before = turn
    blocking = things_in(scene.van).filter(thing => thing.is_near(turn, Point { ..turn, y }))
    if crosses_picture(scene, at, turn, Point { ..turn, y }) { turn = usual }
    while blocking.any(thing => thing.is_near(turn, Point { ..turn, y })) { turn.x += sign }
    if turn == before { return turn }
  }
}

test "a cable takes the way that a slow model finds, or else the one that it would on bare glass" {
  set_time_limit(120s)
  var rng = random.new(6), stepped = 0, chained = 0, stuck = 0
  for _ in 0..800 {
    shaped = random_van(edit rng)
    glass = Glass { ..shaped.glass, bottom_width: shaped.glass.top_width }
    van = Van { ..shaped, glass, areas: random_areas(edit rng, glass, 12) }
    (scene, at) = (Scene(van, random_kit(edit rng)), random_point(edit rng, glass))
    if not checks.keeps(scene, at, :on_glass) { continue }
    cable = Cable(scene, at)
    if modeled_way(scene, at) is some((turn, end)) {
      expect cable.route.starts_with(if turn == at { [at, end] } else { [at, turn, end] })
      expect not cable.is_in_view and not cable.is_in_picture and cable.too_near.is_empty()
      if not cable.passed.is_empty() { stepped += 1 }
      if cable.passed.size > 1 { chained += 1 }
    } else {
      bare = Van { ..van, areas: [], mirror: Mirror { ..van.mirror, is_fitted: false } }
      expect Cable { ..cable, too_near: [] } == Cable(Scene(bare, scene.kit), at)
      stuck += 1
    }
  }

  expect stepped >= 20 and chained >= 10 and stuck >= 20
}
