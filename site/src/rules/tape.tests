import ./checks
import ./fixtures { area, plain_kit, tinted_van, upright_van }
import ./samples { sample_fleet }
import ./survey { Survey }
import ./van { Van }

// The eighths across, down and of room for error.
fn reading(van: Van, x: Int, y: Int) -> (Int, Int, Int)? {
  (scene, at) = (Scene(van, plain_kit), Point { x, y })
  expect checks.passes(scene, at)
  mark = try mark_for(scene, at)
  (mark.across, mark.down, spare_eighths(scene, mark))
}

test "a position is the nearest eighth, and its room for error is measured from there" {
  // The band calls for 158 mm down. These marks are 171.45, 165.1 and 158.75 mm down.
  expect reading(upright_van, -175, 170) == (-55, 54, 3)
  expect reading(upright_van, -175, 165) == (-55, 52, 2)
  expect reading(upright_van, 175, 160) == (55, 50, 0)

  // This has 4 mm of room below the mirror, but its mark is at 244.475 mm, and 241 is the least.
  expect reading(upright_van, 0, 245) == (0, 77, 1)

  // This has 10 mm of room below the band, but its mark is 1.25 mm nearer.
  expect reading(tinted_van(142), 175, 160) == (55, 50, 2)
}

test "if the nearest eighth fails, only the distance that's at fault is rounded the other way" {
  // This band calls for 160 mm down.
  expect reading(tinted_van(152), -175, 160) == (-55, 51, 0)

  // The nearest eighth to 205 mm is 206.375 mm, where the body would be on this zone.
  side = each(-1, 1)
  zoned = Van {
    ..upright_van,
    areas: [area("Zone", :no_mount, (side * 306, 200), (100, 100), margin: 0)],
  }

  expect reading(zoned, side * 205, 200) == (side * 64, 63, 0)
}

test "a sliver of glass between two eighths has no mark" {
  // These leave 160 to 161 mm down, and then 160 to 162. The next eighth is at 161.925 mm.
  readings = [892, 893].map(down => {
    zone = area("Zone", :no_mount, (0, down), (2600, 1400), margin: 0)
    reading(Van { ..tinted_van(152), areas: [zone] }, -175, 160)
  })

  expect readings == [none, some((-55, 51, 0))]
}

// Whether the camera passes at each corner of a square on the tape, rounded either way.
fn corners_pass(scene: Scene, mark: Mark, eighths: Int) -> Bool {
  ends = [mark.across, mark.down].map(
    middle => [middle - eighths, middle + eighths].flat_map(end => {
      millimeters = (F64(end) / 8.0 * 25.4).round_to(6)
      [millimeters.floor().to_int_clamped(), millimeters.ceil().to_int_clamped()]
    })
  )

  ends[0].all(x => ends[1].all(y => checks.passes(scene, Point { x, y })))
}

test "wherever the camera passes in the samples, an installer who follows the tape passes too" {
  set_time_limit(120s)
  fleet = sample_fleet()
  var moved = 0, unmarked = List<Point>()
  for model in fleet.models {
    scene = Scene(model.van, fleet.kit)
    for at in Survey(scene).workable {
      mark = mark_for(scene, at) else {
        unmarked.push(at)
        continue
      }

      (x, y) = (F64(mark.across) / 8.0 * 25.4 - F64(at.x), F64(mark.down) / 8.0 * 25.4 - F64(at.y))
      expect max(x.abs(), y.abs()) < 25.4 / 8.0 and corners_pass(scene, mark, 0)
      if max(x.abs(), y.abs()) > 25.4 / 16.0 {
        expect not corners_pass(scene, nearest_mark(at), 0)
        moved += 1
      }

      if not corners_pass(scene, mark, 3) {
        expect corners_pass(scene, mark, spare_eighths(scene, mark))
      }
    }
  }

  // That one is at the tip of a spike in the Panel van's workable area.
  expect moved >= 100 and unmarked == [Point { x: 415, y: 895 }]
}
