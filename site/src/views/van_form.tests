import test_tabs { css, open_tab }
import ../helpers {
  drawing, enter, fill, open_fleet, open_section, saved_fleet, test_fleet, text, walk,
}
import ../rules/glass { Glass }
import ../rules/van { Mirror, Power }

with test_tabs

test "each field of the glass, the mirror and the power sets its own measurement" {
  tab = open_fleet(test_fleet())
  fill(tab, [
    ("Top width", 700), ("Bottom width", 800), ("Glass height", 600), ("Slope", 80),
    ("Tinted band", 40),
  ])
  open_section(tab, "Mirror")
  fill(tab, [
    ("Mirror across", -30), ("Mirror down", 90), ("Mirror width", 210), ("Mirror height", 60),
  ])
  tab.click("Has a mirror")
  open_section(tab, "Power")
  fill(tab, [("Run to power", 1234)])
  tab.type("Power side", "right")

  saved = saved_fleet(tab).models[0].van
  expect saved.glass
    == Glass { top_width: 700, bottom_width: 800, height: 600, slope: 80, tint: 40 }
  expect saved.mirror == Mirror { across: -30, down: 90, width: 210, height: 60, is_fitted: false }
  expect saved.power == Power { side: :right, run: 1234 }
  expect saved_fleet(tab).models[1] == test_fleet().models[1]
}

test "wipers are measured, added and removed, but one always stays" {
  tab = open_fleet(test_fleet())
  open_section(tab, "Wipers")
  expect tab.is_disabled("Remove wiper 1")
  fill(tab, [("Pivot across", -50), ("Below the glass", 30), ("Pivot to tip", 850)])
  fill(tab, [("Blade length", 600), ("Angle at rest", 5), ("Sweep", 100)])
  tab.type("Rests pointing", "left")
  wiper = Wiper {
    across: -50,
    drop: 30,
    reach: 850,
    blade: 600,
    rests_to: :left,
    rest_angle: 5,
    sweep_angle: 100,
  }

  expect saved_fleet(tab).models[0].van.wipers == [wiper]
  tab.click("Add a wiper")
  expect tab.count(css("#windshield .wiped")) == 2
  tab.click("Remove wiper 1")
  expect saved_fleet(tab).models[0].van.wipers == [Wiper { ..wiper, across: 0 }]
}

test "a driver's eyes are measured, and a slip in them is pointed out" {
  tab = open_fleet(test_fleet())
  open_section(tab, "Drivers' eyes")
  tab.click("Remove driver 1")
  expect tab.is_disabled("Remove driver 1") and tab.value("Name") == "Tall"
  enter(tab, "Name", "Ada")
  fill(tab, [("Eyes above", 1300), ("Eyes behind", 900), ("Across (left is −)", 400)])
  expect saved_fleet(tab).models[0].van.drivers
    == [Driver { name: "Ada", across: 400, height: 1300, setback: 900 }]
  expect text(tab, ".reasons li:last-child b")
    == "Ada: eyes aren't behind the glass, so check their position"
  tab.click("Add a driver")
  expect text(tab, "#checks li:nth-last-child(2)").starts_with("Driver 2:")
}

test "a choice that a new measurement rules out isn't used, and the page says so" {
  tab = open_fleet(test_fleet())
  tab.press_in(drawing, "up")
  expect text(tab, ".alert") == ""
  enter(tab, "Tinted band", "230")
  expect text(tab, ".alert")
    == "Your position no longer passes, so the template uses the suggested one."
  expect text(tab, "#template-position") == "255 mm down, on the centerline"
  tab.click("Undo")
  expect tab.value("Tinted band") == "150"
  expect text(tab, "#template-position") == "165 mm down, 175 mm left of center"
}

test "a failed trial that a new measurement mends can be used" {
  tab = open_fleet(test_fleet())
  walk(tab, down: -15)
  enter(tab, "Tinted band", "100")
  tab.click("Use this position")
  expect text(tab, "#template-position") == "155 mm down, 175 mm left of center"
}

test "a bad entry changes nothing" {
  tab = open_fleet(test_fleet())
  for entry in ["5", "steep", "", "45.5"] { enter(tab, "Slope", entry) }
  enter(tab, "Model name", " ")
  enter(tab, "Model name", "dark")
  expect tab.is_visible("There's already a model called “dark”.")
  expect tab.value("Model name") == "Upright" and tab.value("Slope") == "90"
  expect saved_fleet(tab) == test_fleet()
}

test "an entry that's left unfinished goes to the model that it was typed for" {
  tab = open_fleet(test_fleet())
  tab.type("Tinted band", "77")
  tab.type("Van model", "Dark")
  expect saved_fleet(tab).models.map(model => Int(model.van.glass.tint)) == [77, 600]
}

test "another model's name is refused, whatever the gap between its words" {
  (tab, name) = (open_tab("/"), each("City  van", "City\u{a0}van"))
  enter(tab, "Model name", name)
  expect text(tab, ".toast").starts_with("There's already a model called")
  expect tab.value("Model name") == "Panel van"
  enter(tab, "Model name", "Cityvan")
  expect saved_fleet(tab).models[0].name == "Cityvan"
}
