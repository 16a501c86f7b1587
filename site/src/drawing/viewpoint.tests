// The drawings have trigonometry of their own, so the ray tracer checks that too.
import random
import ../rules/between
import ../rules/random_vans { random_kit, random_point, random_van }
import ../rules/tracer { Place }
import ./perspective

fn traced_footprint(pane: Glass, from: Place, field: FieldOfView) -> List<Vertex> {
  (side, up, down) = (F64(field.side), F64(field.up), F64(field.down))
  top = tracer.hit(pane, from, up.to_radians(), side.to_radians())
  bottom = tracer.hit(pane, from, -down.to_radians(), side.to_radians())
  [(top.left, top.y), (top.right, top.y), (bottom.right, bottom.y), (bottom.left, bottom.y)].map(
    ((x, y)) => Vertex { x, y }
  )
}

fn are_near(a: Vertex, b: Vertex, allowed: F64) -> Bool { (a.x - b.x).hypot(a.y - b.y) <= allowed }

test "the camera's view is drawn where its corner rays meet the glass" (seed: u32) {
  var rng = random.new(seed)
  (pane, camera) = (random_van(edit rng).glass, random_kit(edit rng).camera)
  (at, field) = (random_point(edit rng, pane), camera.required_view)
  drawn = Viewpoint.of_lens(camera, at, pane).footprint(field)
  for i, traced in traced_footprint(pane, tracer.lens_of(pane, camera, at), field) {
    if i >= 2 and field.down >= pane.slope {
      // This ray never meets the glass.
      expect drawn[i].y > F64(pane.height)
    } else {
      expect are_near(drawn[i], traced, 0.01)
    }
  }
}

test "in the camera's picture, its required view is the same rectangle at any slope" (seed: u32) {
  var rng = random.new(seed)
  (pane, camera) = (random_van(edit rng).glass, random_kit(edit rng).camera)
  (lens, field) = (Viewpoint.of_lens(camera, Point { x: 70, y: 90 }, pane), camera.required_view)
  corner = perspective.photo(lens.footprint(field), lens)[1]
  expect corner.x.is_near(100.0 * F64(field.side).to_radians().tan(), 0.01)
  expect corner.y.is_near(-100.0 * F64(field.up).to_radians().tan(), 0.01)
}

test "a driver's view is drawn with its corners on the edge of what's protected" (seed: u32) {
  var rng = random.new(seed)
  (van, kit) = (random_van(edit rng), random_kit(edit rng))
  for driver in van.drivers {
    if not driver.looks_through(van.glass) { continue }
    for i, corner in Viewpoint.of_driver(driver, van.glass).footprint(kit.driver_view) {
      if i >= 2 and kit.driver_view.down >= van.glass.slope { continue }
      place = tracer.in_cab(van.glass, corner.x, corner.y, 0.0)
      expect tracer.outside_view(place, tracer.eyes_of(driver), kit).abs() <= 1.0
    }
  }
}

test "the area for the drivers in between is drawn along the edge of what's protected" (seed: u32) {
  var rng = random.new(seed)
  (van, kit) = (random_van(edit rng), random_kit(edit rng))
  if kit.driver_view.down >= van.glass.slope { return }
  for line in between.lines(van) {
    ends = [line.from, line.to].map(
      eye => tracer.in_cab(van.glass, F64(eye.x) / 1e4, F64(eye.y) / 1e4, F64(eye.inward) / 1e4)
    )
    drawn = footprint_along(line, kit.driver_view, van.glass)
    for i, corner in drawn {
      middle = (corner + drawn[(i + 1) % drawn.size]) / 2.0
      place = tracer.in_cab(van.glass, middle.x, middle.y, 0.0)
      gap = tracer.least_along(ends[0], ends[1], eyes => tracer.outside_view(place, eyes, kit))
      expect gap.abs() <= 0.5
    }
  }
}

// The least and the most whole degrees that the places take in, as `offset` measures them.
fn traced_span(places: [Place], eyes: Place, offset: fn(Place) -> F64) -> (Int, Int) {
  angles = places.map(place => (offset(place) - offset(eyes)).atan2(place.ahead - eyes.ahead))
  degrees = angles.map(angle => angle.to_degrees().round().to_int_clamped()).sorted()
  (degrees[0], degrees[degrees.size - 1])
}

test "a shadow hides the same angles as the body's eight corners do" (seed: u32) {
  var rng = random.new(seed)
  (van, camera) = (random_van(edit rng), random_kit(edit rng).camera)
  (driver, at) = (van.drivers[0], random_point(edit rng, van.glass))
  var corners = List<Place>()
  for x in [-camera.width, camera.width] {
    for y in [-camera.height, camera.height] {
      for depth in [0.0, F64(camera.depth)] {
        corners.push(
          tracer.in_cab(van.glass, F64(at.x) + F64(x) / 2.0, F64(at.y) + F64(y) / 2.0, depth)
        )
      }
    }
  }

  // Within 100 mm of the eyes, rounding them to a millimeter is worth a degree.
  (eyes, from) = (tracer.eyes_of(driver), Viewpoint.of_driver(driver, van.glass))
  if from.inward < F64(camera.depth) + 100.0 { return }
  if corners.any(corner => corner.ahead < eyes.ahead + 100.0) { return }

  (across, up) = perspective.hidden_angles(camera, at, from)
  (left, right) = traced_span(corners, eyes, place => place.right)
  (low, high) = traced_span(corners, eyes, place => place.up)
  expect (across.least - left).abs() <= 1 and (across.most - right).abs() <= 1
  expect (up.least - low).abs() <= 1 and (up.most - high).abs() <= 1
}

test "the glass and each blade's sweep are drawn along their edges" (seed: u32) {
  var rng = random.new(seed)
  van = random_van(edit rng)
  for corner in shapes.glass_outline(van.glass) {
    expect tracer.glass_room(van.glass, corner.x, corner.y).abs() <= 0.01
  }

  for wiper in van.wipers {
    for corner in shapes.sweep_outline(wiper, van.glass) {
      expect tracer.blade_room(wiper, van.glass, corner.x, corner.y).abs() <= 0.01
    }
  }
}
