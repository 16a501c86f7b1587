const pane = Glass { top_width: 1600, bottom_width: 1600, height: 1000, slope: 45, tint: 0 }

// This one clears half a ring, from 200 to 500 mm around the middle of the bottom edge.
const half_ring = Wiper {
  across: 0,
  drop: 0,
  reach: 500,
  blade: 300,
  rests_to: :right,
  rest_angle: 0,
  sweep_angle: 180,
}

fn is_cleared(wipers: [Wiper], left: Int, right: Int, y: Int) -> Bool {
  clear_together(wipers.map(wiper => wiper.sweep(pane)), Rect { left, right, top: y, bottom: y })
}

test "a blade clears from its heel to its tip, and no farther" {
  cleared = [499, 500, 800, 801].map(y => is_cleared([half_ring], 0, 0, y))
  expect cleared == [false, true, true, false]
}

test "a wiper sweeps up from the side where it rests" {
  from_left = Wiper { ..half_ring, rests_to: :left, rest_angle: 10, sweep_angle: 60 }
  expect is_cleared([from_left], -300, -300, 700)
  expect not is_cleared([from_left], 300, 300, 700)
  expect not is_cleared([from_left], -300, -300, 960)
  expect is_cleared([Wiper { ..from_left, rests_to: :right }], 300, 300, 700)
}

test "a strip with both ends wiped may cross the hollow by the pivot" {
  expect is_cleared([half_ring], -250, -250, 850) and is_cleared([half_ring], 250, 250, 850)
  expect not is_cleared([half_ring], -250, 250, 850)
}

test "two blades share a strip, up to the notch where their arcs meet" {
  // The arcs cross 400 mm up, since 300, 400 and 500 make a right triangle.
  pair = [Wiper { ..half_ring, across: -300 }, Wiper { ..half_ring, across: 300 }]
  expect is_cleared(pair, -300, 300, 600)
  expect not is_cleared(pair[..1], -300, 300, 600)
  expect not is_cleared(pair, -300, 300, 599)
}
