// Compares the verdicts with the ray tracer's.
import random { Rng }
import ./areas { AreaKind }
import ./checks { Rule }
import ./geometry { Point }
import ./kit { Camera, Kit }
import ./random_vans { random_areas, random_kit, random_point, random_van }
import ./samples { sample_fleet }
import ./scene { Scene }
import ./tracer { clearance }
import ./van { Mirror, Van }

test "traced rays put the edge of each rule within 3 mm of where the checks do" {
  set_time_limit(120s)
  fleet = sample_fleet()
  sample = fleet.models[each(0..3)].van
  van = Van { ..sample, mirror: Mirror { ..sample.mirror, across: 90 } }
  kit = Kit { ..fleet.kit, camera: Camera { ..fleet.kit.camera, lens_right: 25 } }
  scene = Scene(van, kit)
  nudges = [0, -3, 3]
  for y in 20..van.glass.height by 23 {
    for x in -800..800 by 59 {
      for rule in checks.rules(scene) {
        traced = clearance(van, kit, Point { x, y }, rule) > 0.0
        expect nudges.any(
          dx => nudges.any(
            dy => checks.keeps(scene, Point { x: x + dx, y: y + dy }, rule) == traced
          )
        )
      }
    }
  }
}

// How far apart the two may be. The checks count whole millimeters, which can cut the tip off a
// wide view's corner. They also round angles, which moves a ray most when it grazes the glass.
fn rounding(van: Van, kit: Kit, rule: Rule) -> F64 {
  (camera, origin) = (kit.camera, Point { x: 0, y: 0 })
  rows = tracer.view_rows(van.glass, camera, origin)
  length = rows[rows.size - 1].y - F64(camera.lens_down)
  along = 1.0 + 0.00012 * length * length / F64(camera.lens_gap)
  corner = along * (1.0 + F64(camera.required_view.side).to_radians().tan())
  match rule {
    :blade(_) => 0.0
    :on_glass | :tint => 1.1
    :mirror | :area(_) | :wiped => 0.6 + corner
    :parked => 0.8 + corner
    :driver(_) => 2.0
    :between => 3.0
  }
}

// Returns whether the tracer says that the rule is kept.
fn compare(scene: Scene, at: Point, rule: Rule, allowed: F64) -> Bool {
  traced = clearance(scene.van, scene.kit, at, rule)

  // The line between two drivers is rounded outward, so it errs less toward passing.
  is_certain = traced.abs() > allowed or (rule == :between and traced < -2.0)
  if is_certain { expect checks.keeps(scene, at, rule) == (traced > 0.0) }
  traced > 0.0
}

// Compares the verdicts at scattered positions. Between each that keeps the rule and each that
// breaks it, it then closes in on the edge. Returns how many edges it checked to within 5 mm.
fn compare_edges(scene: Scene, rule: Rule, edit rng: Rng) -> Int {
  allowed = rounding(scene.van, scene.kit, rule)
  var kept = List<Point>(), broken = List<Point>()
  for _ in 0..40 {
    at = random_point(edit rng, scene.van.glass)
    if compare(scene, at, rule, allowed) { kept.push(at) } else { broken.push(at) }
  }

  edges = min(6, min(kept.size, broken.size))
  for i in 0..edges {
    var inside = kept[i], outside = broken[i]
    for _ in 0..12 {
      middle = Point { x: (inside.x + outside.x) / 2, y: (inside.y + outside.y) / 2 }
      if compare(scene, middle, rule, allowed) { inside = middle } else { outside = middle }
    }
  }

  if allowed <= 5.0 { edges } else { 0 }
}

test "traced rays agree with the checks at the edge of each rule, in vans of every shape" {
  set_time_limit(120s)
  var rng = random.new(1), edges = Map<Rule, Int>()
  for _ in 0..300 {
    van = random_van(edit rng)
    scene = Scene(van, random_kit(edit rng))
    for rule in checks.rules(scene) {
      found = compare_edges(scene, rule, edit rng)

      // An impossible wiper fails everywhere, so its rule has no edge.
      if rule is not :blade(_) { edges.get_or_insert(rule, 0) += found }
    }
  }

  // With no edges to close in on, the two could agree by failing everything.
  expect edges.size == 9 and edges.all((_, count) => count >= 200)
}

test "traced rays agree with the checks at the edge of each kind of area" {
  set_time_limit(120s)
  var rng = random.new(4), edges = Map<AreaKind, Int>()
  for _ in 0..150 {
    bare = random_van(edit rng)
    van = Van { ..bare, areas: random_areas(edit rng, bare.glass, 3) }
    scene = Scene(van, random_kit(edit rng))
    for i, area in van.areas {
      edges.get_or_insert(area.kind, 0) += compare_edges(scene, :area(i), edit rng)
    }
  }

  expect edges.size == 3 and edges.all((_, count) => count >= 200)
}

test "traced rays agree with the checks at the limits of the measurements" (
  van: Van,
  kit: Kit,
  seed: u32,
) {
  set_time_limit(120s)
  var rng = random.new(seed)

  // A generated van may have thousands of drivers, who are all checked in the same way.
  scene = Scene(Van { ..van, drivers: van.drivers[..min(3, van.drivers.size)] }, kit)
  for rule in checks.rules(scene) { _ = compare_edges(scene, rule, edit rng) }
}
