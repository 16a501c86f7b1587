import test_tabs
import ../helpers { enter, fill, open_fleet, open_section, saved_fleet }
import ../rules/cone { FieldOfView }

with test_tabs

test "each of the kit's fields sets its own measurement" {
  tab = open_fleet()
  open_section(tab, "Camera")
  fill(tab, [("Body width", 90), ("Body height", 50), ("Body depth", 35), ("Lens to glass", 25)])
  fill(tab, [("Lens right", -15), ("Lens down", 5), ("Cable slack", 450)])
  open_section(tab, "Camera's required view")
  fill(tab, [("Sees up", 11), ("Sees down", 12), ("Sees each side", 13)])
  open_section(tab, "Drivers' protected view")
  fill(tab, [("Clear up", 4), ("Clear down", 6), ("Clear each side", 30)])

  expect saved_fleet(tab).kit == Kit {
    camera: Camera {
      width: 90,
      height: 50,
      depth: 35,
      lens_right: -15,
      lens_down: 5,
      lens_gap: 25,
      required_view: FieldOfView { side: 13, up: 11, down: 12 },
    },
    driver_view: FieldOfView { side: 30, up: 4, down: 6 },
    cable_slack: 450,
  }
}

test "the lens can't be left outside the body" {
  tab = open_fleet()
  open_section(tab, "Camera")
  enter(tab, "Body depth", "19")
  expect tab.is_visible("That would put the lens outside the camera's body.")
  expect tab.value("Body depth") == "40"
}
