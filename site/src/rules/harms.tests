// A second opinion on the verdicts. It traces rays in the cab's own directions, with floats and
// angles, and shares no geometry with the rules.
import ./checks
import ./glass { Glass }
import ./kit { Camera, Kit }
import ./samples { sample_fleet }
import ./scene { Scene }
import ./van { Driver, Van }
import ./wipers { Wiper }

// This is measured from the middle of the glass's bottom edge.
data Place { right: F64, up: F64, ahead: F64 }

fn tan(degrees: Int) -> F64 { F64(degrees).to_radians().tan() }

fn in_cab(pane: Glass, x: F64, y: F64, depth: F64) -> Place {
  (slope, along) = (F64(pane.slope).to_radians(), F64(pane.height) - y)
  Place {
    right: x,
    up: along * slope.sin() - depth * slope.cos(),
    ahead: -along * slope.cos() - depth * slope.sin(),
  }
}

fn steps(from: F64, to: F64, count: Int) -> List<F64> {
  List.filled_by(count + 1, i => from + (to - from) * F64(i) / F64(count))
}

// Where the required rays meet the glass.
fn hits(pane: Glass, camera: Camera, at: Point) -> List<(F64, F64)> {
  lens =
    in_cab(pane, F64(at.x + camera.lens_right), F64(at.y + camera.lens_down), F64(camera.lens_gap))
  field = camera.required_view
  steps(-tan(field.down), tan(field.up), 8).flat_map(rise => {
    run = -(lens.up + lens.ahead * tan(pane.slope)) / (rise + tan(pane.slope))
    y = F64(pane.height) - (lens.up + rise * run) / F64(pane.slope).to_radians().sin()
    steps(-tan(field.side), tan(field.side), 40).map(drift => (lens.right + drift * run, y))
  })
}

fn wipes(wiper: Wiper, pane: Glass, x: F64, y: F64) -> Bool {
  (out, up) =
    ((x - F64(wiper.across)) * F64(wiper.rests_to.sign), F64(pane.height + wiper.drop) - y)
  turned = (up.atan2(out).to_degrees() - F64(wiper.rest_angle)).floor_mod(360.0)
  width = F64(pane.top_width) + F64(pane.bottom_width - pane.top_width) * y / F64(pane.height)
  x.abs() <= width / 2.0
    and 0.0 <= y <= F64(pane.height)
    and turned <= F64(wiper.sweep_angle)
    and F64(wiper.reach - wiper.blade) <= out.hypot(up) <= F64(wiper.reach)
}

fn is_in_view(part: Place, driver: Driver, kit: Kit) -> Bool {
  (field, ahead) = (kit.driver_view, part.ahead + F64(driver.setback))
  (part.right - F64(driver.across)).abs() <= ahead * tan(field.side)
    and -ahead * tan(field.down) <= part.up - F64(driver.height) <= ahead * tan(field.up)
}

fn traced_verdict(van: Van, kit: Kit, at: Point) -> List<Bool> {
  (pane, camera) = (van.glass, kit.camera)
  spots = hits(pane, camera, at)
  var body = List<Place>()
  for x in steps(F64(at.x - camera.width / 2), F64(at.x + camera.width / 2), 1) {
    for y in steps(F64(at.y - camera.height / 2), F64(at.y + camera.height / 2), 16) {
      for depth in steps(0.0, F64(camera.depth), 12) { body.push(in_cab(pane, x, y, depth)) }
    }
  }

  var verdict: List<Bool> = [
    spots.all(((_, y)) => y > F64(pane.tint)),
    spots.all(((x, y)) => van.wipers.any(wiper => wipes(wiper, pane, x, y))),
  ]
  for driver in van.drivers {
    verdict.push(not body.any(part => is_in_view(part, driver, kit)))
  }

  verdict
}

test "traced rays put the edge of each rule within 3 mm of where the checks do" {
  set_time_limit(120s)
  fleet = sample_fleet()
  van = fleet.models[each(0..3)].van
  kit = Kit { ..fleet.kit, camera: Camera { ..fleet.kit.camera, lens_right: 25 } }
  scene = Scene(van, kit)
  rules = checks.rules(scene)
  nudges = [0, -3, 3]
  for y in 20..van.glass.height by 23 {
    for x in -800..800 by 59 {
      for i, traced in traced_verdict(van, kit, Point { x, y }) {
        rule = rules[i + 2]
        expect nudges.any(
          dx => nudges.any(
            dy => checks.keeps(scene, Point { x: x + dx, y: y + dy }, rule) == traced
          )
        )
      }
    }
  }
}
