import ./cone { FieldOfView }
import ./fixtures { plain_kit, tinted_van, upright_van }
import ./glass { Glass }
import ./kit { Camera, Kit }
import ./van { Driver, Van }

const wide_view_kit = Kit { ..plain_kit, driver_view: FieldOfView { side: 75, up: 10, down: 45 } }

fn survey_with_tint(tint: Int) -> Survey { Survey(Scene(tinted_van(tint), wide_view_kit)) }

test "the suggestion is beside the mirror and under the band, with room for error" {
  // The mirror calls for 161 mm to one side or 241 mm down, and the band for 158 mm down.
  survey = Survey(Scene(upright_van, plain_kit))
  expect survey.outcome(none) == :template(Point { x: -175, y: 170 })
  expect leeway(survey.scene, Point { x: -175, y: 170 }) == 10
  expect leeway(survey.scene, Point { x: 0, y: 245 }) == 4
}

test "the suggestion settles for 5 mm of room only when no position has 10" {
  // The tall driver allows 293 at most. These bands call for 270, 271, 280 and 281 at least.
  suggested = [262, 263, 272, 273].map(tint => {
    survey = survey_with_tint(tint)
    at = survey.outcome(none).position() else panic("there's no template")
    (at.x, at.y, leeway(survey.scene, at))
  })

  expect suggested == [(0, 280, 10), (0, 280, 9), (0, 285, 5), (0, 285, 4)]
}

test "a choice is used only if it passes and is on the grid" {
  survey = Survey(Scene(upright_van, plain_kit))
  expect survey.outcome(Point { x: 300, y: 250 }) == :template(Point { x: 300, y: 250 })
  expect survey.outcome(Point { x: 300, y: 400 }) == survey.outcome(none)
  expect survey.outcome(Point { x: 301, y: 250 }) == survey.outcome(none)
}

test "a single row of positions is still found" {
  // The tall driver allows 293 at most, and this band calls for 290 at least.
  survey = survey_with_tint(282)
  expect survey.workable.all(at => at.y == 290)
  expect survey.outcome(none) == :template(Point { x: 0, y: 290 })
  expect leeway(survey.scene, Point { x: 0, y: 290 }) == 0
}

test "one more millimeter of tint leaves only reasons" {
  survey = survey_with_tint(283)
  :none_works(given) = survey.outcome(Point { x: 0, y: 290 }) else panic("there's a template")
  expect given.map(reason => reason.rule) == [:mirror, :tint, :wiped, :driver(0), :driver(1)]

  // The body fits in 293 columns and 181 rows.
  expect given.sum(reason => reason.positions.size) == 293 * 181

  // But for the band, the camera could go beside the mirror, as high as the blade reaches.
  // The tall driver's near miss blocks the drivers in between too. The short one has none, since
  // whatever blocks that driver blocks the tall one.
  near_misses = given.map(reason => reason.near_miss(survey.scene)?.y)
  expect near_misses == [none, some(130), none, none, some(295)]
}

test "a near miss can block a lone driver, or only those in between" {
  dark = tinted_van(283)
  lone = Survey(Scene(Van { ..dark, drivers: [dark.drivers[1]] }, wide_view_kit))
  :none_works([.., last]) = lone.outcome(none) else panic("there's a template")
  expect last.rule == :driver(0) and last.near_miss(lone.scene) == Point { x: 0, y: 295 }

  // These two see from y = 29.5 to 500, and from 829.5 down.
  high = Driver { name: "Ada", across: 0, height: 900, setback: 400 }
  pair =
    Survey(Scene(Van { ..dark, drivers: [high, Driver { ..high, height: 100 }] }, wide_view_kit))
  :none_works([.., gap]) = pair.outcome(none) else panic("there's a template")
  expect gap.rule == :between and gap.near_miss(pair.scene) == Point { x: 0, y: 535 }
}

test "a drag snaps to the nearest position, and stays within the glass's size" {
  expect grid.snap(Point { x: -13, y: 12 }, upright_van.glass) == Point { x: -15, y: 10 }
  expect grid.snap(Point { x: 5000, y: -80 }, upright_van.glass) == Point { x: 800, y: 0 }
}

test "the largest camera on the smallest glass gets reasons" {
  van = Van {
    ..upright_van,
    glass: Glass { top_width: 600, bottom_width: 600, height: 300, slope: 20, tint: 0 },
  }

  kit = Kit {
    ..plain_kit,
    camera: Camera { ..plain_kit.camera, width: 160, height: 120, depth: 150 },
  }

  expect Survey(Scene(van, kit)).outcome(none) is :none_works(_)
}
