import ./glass { Glass }
import ./patch { Patch }
import ./tracer

type Offset = Int where -1500 <= it <= 1500

test "on upright glass, a footprint is a rectangle" {
  // 100 mm times the tangents of 45, 10 and 20 degrees is 100, 17.6 and 36.4 mm.
  strips = Cone(FieldOfView { side: 45, up: 10, down: 20 }, 90).footprint(100)
  expect Patch.of(strips)?.bounds == Rect { left: -100, right: 100, top: -17, bottom: 36 }
  expect strips.all(strip => strip.width() == 200)
}

test "on sloping glass, a footprint is below the lens and widens downward" {
  // Its edges are 100 / tan 60° and 100 / tan 30° down the glass, which is 57.7 and 173.2 mm.
  strips = Cone(FieldOfView { side: 45, up: 15, down: 15 }, 45).footprint(100)
  expect strips.first() == Rect { left: -111, right: 111, top: 58, bottom: 58 }
  expect strips.last() == Rect { left: -193, right: 193, top: 173, bottom: 173 }
}

test "a view that dips more steeply than the glass runs off any windshield" {
  strips = Cone(FieldOfView { side: 10, up: 5, down: 30 }, 25).footprint(20)
  expect strips.last()?.bottom == 1600
}

test "a cone agrees with angles that are worked out by trigonometry" (
  field: FieldOfView,
  slope: glass.Slope,
  right: Offset,
  down: Offset,
  inward: Offset,
) {
  tilt = F64(slope).to_radians()
  ahead = F64(down) * tilt.cos() - F64(inward) * tilt.sin()
  rise = -F64(down) * tilt.sin() - F64(inward) * tilt.cos()
  elevation = rise.atan2(ahead).to_degrees()
  bearing = F64(right).atan2(ahead).to_degrees().abs()
  room = min(F64(field.side) - bearing, min(F64(field.up) - elevation, F64(field.down) + elevation))

  // The tip has no direction, and rounding may move a face by a fiftieth of a degree.
  if (down, inward) == (0, 0) or room.abs() < 0.02 { return }
  point = Rect { left: inward, right: inward, top: down, bottom: down }
  expect Cone(field, slope).meets(right, point) == (room > 0.0)
}

// A grazing ray moves a long way for a small turn, so this compares angles and not millimeters.
test "a footprint ends where traced rays do, however wide it is or nearly it grazes the glass" {
  set_time_limit(120s)
  (side, gap) = (each(3, 45, 75), each(10, 150))
  for slope in 20..=90 {
    pane = Glass { top_width: 2600, bottom_width: 2600, height: 1400, slope, tint: 0 }
    lens = tracer.in_cab(pane, 0.0, 0.0, F64(gap))
    for down in [3, min(slope - 3, 45), min(slope - 1, 45), min(slope, 45), 45] {
      field = FieldOfView { side, up: 48 - down, down }
      strips = Cone(field, slope).footprint(gap)
      (first, last) = (strips[0].top, strips[strips.size - 1].top)
      expect strips.size == last - first + 1
      var outside: List<(Int, Int)> = [(0, first - 1)]
      if last < footprint_limit { outside.push((0, last + 1)) }
      for strip in strips {
        end = tracer.in_cab(pane, F64(strip.right), F64(strip.top), 0.0)
        expect strip.left == -strip.right and tracer.degrees_inside(end, lens, field) > -0.02
        outside.push((strip.right + 1, strip.top))
      }

      for (x, y) in outside {
        expect tracer.degrees_inside(tracer.in_cab(pane, F64(x), F64(y), 0.0), lens, field) < 0.02
      }
    }
  }
}

test "a narrow cone meets a section whose corners are all outside it" {
  cone = Cone(FieldOfView { side: 3, up: 3, down: 3 }, 90)
  section = Rect { left: -200, right: -100, top: -50, bottom: 50 }
  expect cone.meets(10, section)
  expect not cone.meets(11, section)
}

test "the narrowest view from the nearest lens still has a footprint, at any slope" {
  expect not Cone(FieldOfView { side: 3, up: 3, down: 3 }, each(20..=90)).footprint(10).is_empty()
}
