import test_tabs { css }
import ../helpers { fleet_of, open_fleet, test_fleet, text, walk }
import ../rules/areas { AreaKind }
import ../rules/fixtures { area }
import ../rules/geometry { Point }
import ../rules/samples { panel_van, sample_kit }
import ../rules/van { Driver, Van }

with test_tabs

test "a position that passes has a line for each rule and each driver" {
  tab = open_fleet(test_fleet())
  expect tab.texts(css("#checks .kept")) == [
    "Fits on the glass",
    "Clear of the mirror",
    "View is clear of the tinted band",
    "View is all on wiped glass",
    "View is clear of the parked wipers",
    "Short: view is clear",
    "Tall: view is clear",
    "Drivers in between: view is clear",
  ]
}

test "a position that breaks a rule fails, and names just what it breaks" {
  // The camera starts 170 mm down and 175 mm left.
  (right, down, expected) = each(
    (50, 0, "Too close to the mirror"),
    (0, 250, "Tall: view is blocked | Drivers in between: view is blocked"),
    (350, 650, "Short: view is blocked | Drivers in between: view is blocked"),
    (700, 50, "View leaves the wiped glass"),
    (700, 800, "Within 20 mm of the glass's edge"),
  )

  tab = open_fleet(test_fleet())
  walk(tab, right: right, down: down)
  expect tab.is_visible("This position fails") and text(tab, "#checks .broken") == expected
}

const short = panel_van.drivers[0]
const tall = panel_van.drivers[2]

test "a position that only a driver of middling height would see fails, whoever is listed first" {
  drivers: List<Driver> = each([short, tall], [tall, short])
  van = Van { ..panel_van, drivers }
  tab = open_fleet(fleet_of(van, sample_kit, choice: Point { x: 660, y: 720 }))
  expect text(tab, ".verdict header") == "This position passes 720 mm down, 660 mm right of center"
  walk(tab, right: -110)
  expect text(tab, ".verdict header") == "This position fails 720 mm down, 550 mm right of center"
  expect text(tab, "#checks .broken") == "Drivers in between: view is blocked"
}

test "the gap between two drivers' views isn't suggested" {
  drivers: List<Driver> = [Driver { ..short, height: 250 }, Driver { ..tall, height: 700 }]
  tab = open_fleet(fleet_of(Van { ..panel_van, drivers }, sample_kit))
  expect text(tab, "#template-position") != "270 mm down, on the centerline"

  chosen =
    open_fleet(fleet_of(Van { ..panel_van, drivers }, sample_kit, choice: Point { x: 450, y: 340 }))
  expect text(chosen, "#template-position") == "340 mm down, 450 mm right of center"
  walk(chosen, right: -450, down: -70)
  expect text(chosen, "#position") == "270 mm down, on the centerline"
  expect text(chosen, "#checks .broken") == "Drivers in between: view is blocked"
}

test "a position fails once a parked wiper is within 10 mm of its view" {
  // At 860 mm down the view is 15 mm from Wiper 1, and at 870 it's 5 mm.
  tab = open_fleet(fleet_of(panel_van, sample_kit, choice: Point { x: 285, y: 860 }))
  expect text(tab, ".verdict header") == "This position passes 860 mm down, 285 mm right of center"
  walk(tab, down: each(10, 50))
  expect tab.is_visible("This position fails")
  expect text(tab, "#checks .broken") == "A parked wiper is in the view"
}

test "a saved position with a parked wiper straight ahead gives way to the suggestion" {
  tab = open_fleet(fleet_of(panel_van, sample_kit, choice: Point { x: 285, y: 910 }))
  expect text(tab, "#template-position") == "200 mm down, on the centerline"
  expect text(tab, ".alert")
    == "Your position no longer passes, so the template uses the suggested one."
}

test "each area is one more check, after the mirror's and in the order listed" {
  areas = [
    area("Toll tag", :fitting, (175, 200), (90, 30)),
    area("Inspection", :sticker, (-600, 900), (80, 80)),
  ]
  tab = open_fleet(fleet_of(Van { ..panel_van, areas }, sample_kit))

  walk(tab, right: 100)
  expect tab.texts(css("#checks li"))[1..5] == [
    "Clear of the mirror",
    "Toll tag: in the way",
    "Inspection: clear",
    "View is clear of the tinted band",
  ]
}

test "an area below the body fails the required view, unless it's a no-mount zone" {
  kind = each(AreaKind.fitting, :sticker, :no_mount)
  van = Van { ..panel_van, areas: [area("Label", kind, (0, 280), (60, 40))] }
  tab = open_fleet(fleet_of(van, sample_kit, choice: Point { x: 150, y: 200 }))
  walk(tab, right: -150)
  expect text(tab, "#position") == "200 mm down, on the centerline"
  expect text(tab, "#checks .broken") == if kind == :no_mount { "" } else { "Label: in the way" }
}
