// Compares the verdicts with the ray tracer's.
import ./checks
import ./kit { Camera, Kit }
import ./samples { sample_fleet }
import ./tracer { clearance }
import ./van { Van }

test "traced rays put the edge of each rule within 3 mm of where the checks do" {
  set_time_limit(120s)
  fleet = sample_fleet()
  sample = fleet.models[each(0..3)].van
  van = Van { ..sample, mirror: Mirror { ..sample.mirror, across: 90 } }
  kit = Kit { ..fleet.kit, camera: Camera { ..fleet.kit.camera, lens_right: 25 } }
  scene = Scene(van, kit)
  nudges = [0, -3, 3]
  for y in 20..van.glass.height by 23 {
    for x in -800..800 by 59 {
      for rule in checks.rules(scene) {
        traced = clearance(van, kit, Point { x, y }, rule) > 0.0
        expect nudges.any(
          dx => nudges.any(
            dy => checks.keeps(scene, Point { x: x + dx, y: y + dy }, rule) == traced
          )
        )
      }
    }
  }
}
