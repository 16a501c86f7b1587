import random
import ./fixtures { plain_kit, upright_van }
import ./glass { Glass }
import ./random_vans { random_kit, random_point, random_van }
import ./samples { panel_van, sample_fleet }
import ./survey { Survey }
import ./tracer
import ./van { Driver, Power }

// Each pillar is 1,020 mm long, rounded up from 1,019.8.
const tapered_van = Van { ..upright_van, glass: Glass { ..upright_van.glass, top_width: 1200 } }

fn lengths(van: Van, x: Int, y: Int) -> (List<Int>, Int) {
  cable = Cable(Scene(van, plain_kit), Point { x, y })
  (cable.legs.map(leg => Int(leg.length)), cable.length)
}

test "a high camera's cable follows the headliner and the pillar" {
  expect lengths(tapered_van, 200, 185) == ([185, 800, 1020, 700, 300], 3100)
  expect lengths(tapered_van, 200, 180) == ([180, 800, 1020, 700, 300], 3000)
}

test "the cable goes to the side that has the power" {
  van = Van { ..tapered_van, power: Power { side: :right, run: 50 } }
  expect lengths(van, 200, 180) == ([180, 400, 1020, 50, 300], 2000)
}

test "a low camera's cable follows the dash, so it doesn't cross the driver's view" {
  expect lengths(tapered_van, 200, 920) == ([80, 1000, 700, 300], 2100)
  expect not Cable(Scene(tapered_van, plain_kit), Point { x: 200, y: 920 }).is_in_view
}

test "a camera beyond the top edge's end is wired to the corner" {
  expect lengths(tapered_van, -630, 400) == ([402, 0, 1020, 700, 300], 2500)
}

test "beside every driver's view, a cable goes to the nearer edge" {
  expect lengths(upright_van, 700, 500) == ([500, 1500, 1000, 700, 300], 4000)
  expect lengths(upright_van, 700, 505) == ([495, 1500, 700, 300], 3000)
}

test "a cable goes the long way round if the short way is through a driver's view" {
  // The tall driver's view widens down the glass, and takes in x = 560 from about y = 630.
  cable = Cable(Scene(panel_van, sample_fleet().kit), Point { x: 560, y: 520 })
  expect cable.route[1] == Point { x: 560, y: 0 } and not cable.is_in_view

  // This camera is in the top half, but under a view that runs from y = 29.5 to 207.2.
  van = Van {
    ..upright_van,
    drivers: [Driver { name: "Ada", across: 0, height: 900, setback: 400 }],
  }

  expect lengths(van, 400, 300) == ([700, 1200, 700, 300], 2900)
  expect lengths(van, 405, 300) == ([300, 1205, 1000, 700, 300], 3600)
}

test "a cable with a view above it and one below takes the short way, and says that it's in view" {
  high = Driver { name: "Ada", across: 0, height: 900, setback: 400 }
  van = Van { ..upright_van, drivers: [high, Driver { ..high, height: 300 }] }
  cable = Cable(Scene(van, plain_kit), Point { x: 200, y: 300 })
  expect cable.route[1] == Point { x: 200, y: 0 } and cable.is_in_view
}

test "a cable goes the long way round if only the drivers in between would see the short way" {
  // The two views are from 50 to 850 mm on each side, and run from y = 29.5 to 207.2.
  left = Driver { name: "Ada", across: -450, height: 900, setback: 400 }
  van = Van { ..upright_van, drivers: [left, Driver { ..left, across: 450 }] }
  expect lengths(van, 0, 300) == ([700, 800, 700, 300], 2500)
}

test "a cable goes round the camera's own view on its way down, on the power's side" {
  // The view is from 35 to 73 mm below the camera's middle, and up to 59 mm to each side.
  cable = Cable(Scene(panel_van, sample_fleet().kit), Point { x: 0, y: 850 })
  expect cable.route.map(bend => (bend.x, bend.y))
    == [(0, 850), (-69, 850), (-69, 1000), (-840, 1000)]
  expect cable.legs.map(leg => Int(leg.length)) == [69, 150, 771, 600, 300]
}

test "a cable steps away from the power if that keeps it out of a driver's view" {
  cable = Cable(Scene(panel_van, sample_fleet().kit), Point { x: 570, y: 505 })
  expect cable.route[1] == Point { x: 639, y: 505 } and cable.route[2] == Point { x: 639, y: 1000 }
}

test "wherever the camera passes in the samples, its cable stays on the glass and needs no warning" {
  set_time_limit(120s)
  fleet = sample_fleet()
  survey = Survey(Scene(fleet.models[each(0, 1)].van, fleet.kit))
  expect survey.workable.size > 2000
  for at in survey.workable {
    cable = Cable(survey.scene, at)
    expect not cable.is_in_view and not cable.is_in_picture and cable.too_near.is_empty()
    expect cable.route.all(
      bend => tracer.glass_room(survey.scene.van.glass, F64(bend.x), F64(bend.y)) >= 0.0
    )
  }
}

// By how much a straight stretch of cable is outside the view of every driver who's seated, and of
// everyone between them.
fn traced_gap(scene: Scene, from: Point, to: Point) -> F64 {
  var gap = tracer.gap_between(scene.van, eyes => gap_from(eyes, scene, from, to))
  for driver in scene.van.drivers {
    if not driver.looks_through(scene.van.glass) { continue }
    gap = min(gap, gap_from(tracer.eyes_of(driver), scene, from, to))
  }

  gap
}

fn gap_from(eyes: tracer.Place, scene: Scene, from: Point, to: Point) -> F64 {
  var gap = 10_000.0
  for step in 0..=700 {
    share = F64(step) / 700.0
    (x, y) = (F64(from.x) + F64(to.x - from.x) * share, F64(from.y) + F64(to.y - from.y) * share)
    gap = min(gap, tracer.outside_view(tracer.in_cab(scene.van.glass, x, y, 0.0), eyes, scene.kit))
  }

  gap
}

test "traced rays agree on whether a cable is in view, and the rest of it is on the trim" {
  var rng = random.new(2), in_view = 0, clear = 0
  for _ in 0..400 {
    van = random_van(edit rng)
    (scene, at) = (Scene(van, random_kit(edit rng)), random_point(edit rng, van.glass))
    cable = Cable(scene, at)
    landed = if cable.legs[0].kind is :aside(_) { 2 } else { 1 }
    gap = min(
      traced_gap(scene, at, cable.route[1]),
      traced_gap(scene, cable.route[landed - 1], cable.route[landed]),
    )
    if not cable.is_in_view {
      expect gap > -2.0
      clear += 1
    } else if cable.route[1].x == at.x {
      expect gap < 2.0
      in_view += 1
    }

    turn = cable.route[1]
    if landed == 2 {
      expect tracer.glass_room(van.glass, F64(turn.x), F64(turn.y)) >= 0.0
    }

    for i in landed + 1..cable.route.size {
      (from, to) = (cable.route[i - 1], cable.route[i])
      (x, y) = (F64(from.x + to.x) / 2.0, F64(from.y + to.y) / 2.0)
      expect tracer.glass_room(van.glass, x, y).abs() <= 0.5
    }
  }

  expect in_view >= 20 and clear >= 20
}

// How far a cable reaches into the camera's required view, in degrees, once it's out from under the
// body. It's negative if the cable stays outside.
fn traced_intrusion(scene: Scene, cable: Cable) -> F64 {
  (pane, camera, at) = (scene.van.glass, scene.kit.camera, cable.route[0])
  (lens, field) = (tracer.lens_of(pane, camera, at), camera.required_view)
  var deepest = -90.0
  for i in 1..cable.route.size {
    (from, to) = (cable.route[i - 1], cable.route[i])
    if from.y == 0 or from.y == pane.height { break }
    count = max(1, max((to.x - from.x).abs(), (to.y - from.y).abs()))
    for step in 0..=count {
      (x, y) = (from.x + (to.x - from.x) * step / count, from.y + (to.y - from.y) * step / count)
      if 2 * (x - at.x).abs() <= camera.width + 1 and 2 * (y - at.y).abs() <= camera.height + 1 {
        continue
      }

      deepest =
        max(deepest, tracer.degrees_inside(tracer.in_cab(pane, F64(x), F64(y), 0.0), lens, field))
    }
  }

  deepest
}

test "traced rays agree on whether a camera films its own cable" {
  var rng = random.new(3), filmed = 0, clear = 0
  for _ in 0..600 {
    van = random_van(edit rng)
    (scene, at) = (Scene(van, random_kit(edit rng)), random_point(edit rng, van.glass))
    cable = Cable(scene, at)
    intrusion = traced_intrusion(scene, cable)
    if not cable.is_in_picture {
      expect intrusion < 0.02
      clear += 1
    } else if cable.route[1].x == at.x {
      expect intrusion > -0.02
      filmed += 1
    }
  }

  expect filmed >= 20 and clear >= 20
}
