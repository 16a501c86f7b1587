import test_tabs { css, role }
import ../helpers { drawing, enter, open_fleet, open_section, open_van, outline, text }
import ../rules/fixtures { upright_van }
import ../rules/van { Driver, Van }

with test_tabs

test "a template has the position, the room for error and the cable" {
  tab = open_fleet()
  tab.press_in(drawing, "up")
  expect tab.is_visible("Needs 2.8 m of cable")
  tab.click("Open the template")

  // The band begins to matter at 157 mm, and the cable's legs come to 2,790 mm.
  expect text(tab, ".figures dd") == "165 mm | 175 mm left of center | ±7 mm | 2.8 m"
  expect text(tab, ".legs dd") == "165 mm | 625 mm | 1,000 mm | 700 mm | 300 mm | 2,800 mm"
  expect tab.is_visible("Down the left pillar")
  expect tab.has_text(css(".steps"), "165 mm down the glass's centerline, then 175 mm left")
  expect outline(tab, ".overview .cable") == "-175,165 -175,0 -800,0 -800,1000"
  expect outline(tab, ".overview .body") == "-225,135 -125,135 -125,195 -225,195"
  expect text(tab, ".sheet footer").ends_with("100 × 60 × 40 mm. Checked for: Short, Tall.")
}

test "a cable that can't stay out of view is pointed out, on the page and on the sheet" {
  // The two views run from y = 29.5 to 207.2 and from 629.5 to 807.2, and 400 mm to each side.
  high = Driver { name: "Ada", across: 0, height: 900, setback: 400 }
  van = Van { ..upright_van, drivers: [high, Driver { ..high, height: 300 }] }
  tab = open_van(van, choice: Point { x: 400, y: 300 })
  expect text(tab, ".alert").contains("the cable may cross a driver's protected view")
  tab.click("Open the template")
  expect text(tab, ".sheet .alert").contains("the cable may cross a driver's protected view")

  tab.click(role(:tab, "Placement"))
  tab.press_in(drawing, "right")
  expect text(tab, ".alert") == ""
  tab.click("Open the template")
  expect text(tab, ".alert") == ""
}

test "a position that fails is never printed" {
  tab = open_fleet()
  tab.press_in(drawing, "shift+up")
  expect tab.is_visible("This position fails")
  tab.click("Open the template")
  expect text(tab, ".figures dd") == "170 mm | 175 mm left of center | ±10 mm | 2.8 m"
}

test "a model with no position gets its reasons in place of a template" {
  tab = open_fleet()
  tab.click(role(:tab, "Template"))
  expect (tab.count(css(".cutout")), tab.count(css(".reasons"))) == (1, 0)
  tab.type("Van model", "Dark")
  expect tab.is_visible("Do not install: no position works")
  expect (tab.count(css(".cutout")), tab.count(css(".reasons li"))) == (0, 2)
}

test "on paper, the cutout is full size and the controls are gone" {
  tab = open_fleet()
  open_section(tab, "Camera")
  enter(tab, "Body width", "125")
  enter(tab, "Lens right", "-30")
  tab.click("Open the template")
  expect tab.is_visible("Print")
  tab.set_printing(true)
  expect not tab.is_visible("Print") and not tab.is_visible("Undo")

  // A browser has 96 pixels to the inch.
  body = tab.bounding_box(css(".cutout rect"))
  expect (body.width * 25.4 / 96.0).is_near(125.0, 0.1)
    and (body.height * 25.4 / 96.0).is_near(60.0, 0.1)
  expect tab.attribute(css(".cutout circle"), "cx") == "-30"
}
