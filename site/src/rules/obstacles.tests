import ./fixtures { area, upright_van }
import ./van { Mirror }

const square = Obstacle { fitting: none, rect: Rect { left: 0, right: 20, top: 0, bottom: 20 } }

fn is_blocked(from: (Int, Int), to: (Int, Int)) -> Bool {
  square.blocks(Point { x: from.0, y: from.1 }, Point { x: to.0, y: to.1 })
}

test "the obstacles are the mirror, if there is one, and the fittings" {
  van = Van {
    ..upright_van,
    areas: [
      area("Tag", :fitting, (300, 200), (91, 30), margin: 200),
      area("Label", :sticker, (0, 500), (50, 50)),
      area("Law", :no_mount, (0, 500), (50, 50)),
    ],
  }

  mirror = Obstacle { fitting: none, rect: Rect { left: -100, right: 100, top: 100, bottom: 200 } }
  tag = Obstacle { fitting: "Tag", rect: Rect { left: 254, right: 346, top: 185, bottom: 215 } }
  expect obstacles_in(van) == [mirror, tag]
  expect obstacles_in(Van { ..van, mirror: Mirror { ..van.mirror, is_fitted: false } }) == [tag]
}

test "10 mm is far enough, across or down, and 9 isn't" {
  expect not is_blocked((30, 100), (30, -100)) and is_blocked((29, 100), (29, -100))
  expect not is_blocked((-100, -10), (100, -10)) and is_blocked((-100, -9), (100, -9))
  expect not is_blocked((29, 100), (29, 30)) and is_blocked((29, 100), (29, 29))
}

test "a stretch that slants is judged by its line, and not by the rectangle around it" {
  // The first of these just touches the corner that's 10 mm from the square in both directions.
  expect not is_blocked((-20, 80), (80, -20)) and is_blocked((-20, 80), (80, -21))
}

type Near = Int where -25 <= it <= 45

test "a stretch is blocked just when one of many points along it is too near" (
  from: (Near, Near),
  to: (Near, Near),
) {
  // Where a stretch enters and where it leaves are at least a 4,900th of its length apart.
  var is_too_near = false
  for step in 0..=10_000 {
    x = from.0 * 10_000 + (to.0 - from.0) * step
    y = from.1 * 10_000 + (to.1 - from.1) * step
    if -100_000 < min(x, y) and max(x, y) < 300_000 { is_too_near = true }
  }

  expect is_blocked((from.0, from.1), (to.0, to.1)) == is_too_near
}
