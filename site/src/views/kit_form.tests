import test_tabs { css, open_tab }
import ../helpers { enter, fill, open_fleet, open_section, saved_fleet, test_fleet, text }
import ../rules/cone { FieldOfView }

with test_tabs

test "each of the kit's fields sets its own measurement" {
  tab = open_fleet(test_fleet())
  open_section(tab, "Camera")
  fill(tab, [("Body width", 90), ("Body height", 50), ("Body depth", 35), ("Lens to glass", 25)])
  fill(tab, [("Lens right", -15), ("Lens down", 5), ("Cable slack", 450)])
  open_section(tab, "Camera's required view")
  fill(tab, [("Sees up", 11), ("Sees down", 12), ("Sees each side", 13)])
  open_section(tab, "Drivers' protected view")
  fill(tab, [("Clear up", 4), ("Clear down", 6), ("Clear each side", 30)])

  expect saved_fleet(tab).kit == Kit {
    camera: Camera {
      width: 90,
      height: 50,
      depth: 35,
      lens_right: -15,
      lens_down: 5,
      lens_gap: 25,
      required_view: FieldOfView { side: 13, up: 11, down: 12 },
    },
    driver_view: FieldOfView { side: 30, up: 4, down: 6 },
    cable_slack: 450,
  }
}

test "the lens can't be left outside the body" {
  tab = open_fleet(test_fleet())
  open_section(tab, "Camera")
  enter(tab, "Body depth", "19")
  expect tab.is_visible("That would put the lens outside the camera's body.")
  expect tab.value("Body depth") == "40"
}

test "the Camera section says which way Lens right goes" {
  tab = open_tab("/")
  open_section(tab, "Camera")
  advice = text(tab, "details[open] small")
  expect advice.contains("“Lens right” is as seen from the cab, behind the camera")
  expect advice.contains("left is negative")
  expect advice.contains("Facing the lens, it's the other way around")
}

test "a lens on the right, as seen from the cab, is on the right of the cutout" {
  (right, position, cable) =
    each((40, "100 mm | 190 mm right", "2.2 m"), (-40, "100 mm | 190 mm left", "2.6 m"))

  tab = open_tab("/")
  tab.type("Van model", "City van")
  open_section(tab, "Camera")
  fill(tab, [("Lens right", right)])
  tab.click("Open the template")
  expect text(tab, ".figures dd") == "{position} of center | ±10 mm | {cable}"
  expect tab.attribute(css(".cutout circle"), "cx") == "{right}"
}
