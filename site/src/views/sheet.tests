import test_tabs { BrowserTab, css }
import ../helpers {
  drawing, enter, fleet_of, go_to, open_fleet, open_section, outline, test_fleet, text, walk,
}
import ../rules/areas { Area, AreaKind }
import ../rules/fixtures { area, plain_kit, upright_van }
import ../rules/geometry { Point }
import ../rules/kit { Camera, Kit }
import ../rules/samples { panel_van, sample_kit }
import ../rules/van { Driver, Mirror, Power, Van }

with test_tabs

test "a template has the position, the room for error and the cable" {
  tab = open_fleet(test_fleet())
  tab.press_in(drawing, "up")
  expect tab.is_visible("Needs 2.8 m of cable")
  tab.click("Open the template")

  // The band begins to matter at 157 mm, and the cable's legs come to 2,790 mm.
  expect text(tab, ".figures dd") == "165 mm | 175 mm left of center | ±7 mm | 2.8 m"
  expect text(tab, ".legs dd") == "165 mm | 625 mm | 1,000 mm | 700 mm | 300 mm | 2,800 mm"
  expect tab.is_visible("Down the left pillar")
  expect tab.has_text(css(".steps"), "165 mm down the glass's centerline, then 175 mm left")
  expect outline(tab, ".overview .cable") == "-175,165 -175,0 -800,0 -800,1000"
  expect outline(tab, ".overview .body") == "-225,135 -125,135 -125,195 -225,195"
  expect text(tab, ".sheet footer").ends_with("100 × 60 × 40 mm. Checked for: Short, Tall.")
}

test "a low camera on the right has its own wording, and its cable follows the dash" {
  // At 950 mm down, the body is just 20 mm from the edge, so there's no room for error.
  van = Van {
    ..upright_van,
    mirror: Mirror { across: 300, down: 200, width: 200, height: 40 },
    power: Power { side: :right, run: 700 },
  }

  tab = open_fleet(fleet_of(van, plain_kit, choice: Point { x: 400, y: 950 }))
  tab.click("Open the template")
  expect text(tab, ".figures dd") == "950 mm | 400 mm right of center | none | 1.5 m"
  expect tab.texts(css(".legs dt")) == [
    "Down to the dash",
    "Along the dash, to the right",
    "On to the power",
    "Slack",
    "Total, rounded up",
  ]
  expect text(tab, ".legs dd") == "50 mm | 400 mm | 700 mm | 300 mm | 1,500 mm"
  expect tab.has_text(css(".steps"), "950 mm down the glass's centerline, then 400 mm right of")
  expect outline(tab, ".overview .cable") == "400,950 400,1000 800,1000"
  expect outline(tab, ".overview .mirror") == "200,180 400,180 400,220 200,220"
  expect text(tab, ".overview text") == "950"
  expect text(tab, ".sheet footer").starts_with(
    "For glass 1600 mm wide at the top, 1600 mm at the bottom and 1000 mm high, at 90°, with 150 mm"
  )
}

test "a cable that can't stay out of view is pointed out, on the page and on the sheet" {
  // These three sit at the corners of a triangle, and each sees 200 mm to each side. The camera is
  // in the middle, where only the drivers in between see its cable.
  high = Driver { name: "Ada", across: -750, height: 950, setback: 200 }
  van = Van {
    ..upright_van,
    drivers: [high, Driver { ..high, height: 50 }, Driver { ..high, across: 750, height: 500 }],
  }

  tab = open_fleet(fleet_of(van, plain_kit, choice: Point { x: -250, y: 500 }))
  expect text(tab, ".alert").contains("the cable may cross a driver's protected view")
  tab.click("Open the template")
  expect text(tab, ".sheet .alert").contains("the cable may cross a driver's protected view")

  go_to(tab, "Placement")
  walk(tab, right: 650, down: -260)
  expect text(tab, "#template-position") == "240 mm down, 400 mm right of center"
  expect text(tab, ".alert") == ""
  tab.click("Open the template")
  expect text(tab, ".alert") == ""
}

test "a cable that would pass in front of the lens is led aside, or else pointed out" {
  // The lens is on the body's bottom edge, and its view runs 11 mm down and 20 mm to each side.
  van = Van { ..upright_van, power: Power { side: :right, run: 700 } }
  (low_lens, at) = (Camera { ..plain_kit.camera, lens_down: 30 }, Point { x: 400, y: 900 })
  tab = open_fleet(fleet_of(van, Kit { ..plain_kit, camera: low_lens }, choice: at))
  tab.click("Open the template")
  expect text(tab, ".legs div:first-child dt") == "To the right, past the lens's view"
  expect text(tab, ".legs dd") == "60 mm | 100 mm | 340 mm | 700 mm | 300 mm | 1,500 mm"
  expect outline(tab, ".overview .cable") == "400,900 460,900 460,1000 800,1000"
  expect text(tab, ".alert") == ""

  // This view is all around the body.
  tiny = Camera { ..plain_kit.camera, width: 20, height: 20, lens_gap: 40 }
  other = open_fleet(fleet_of(van, Kit { ..plain_kit, camera: tiny }, choice: at))
  expect text(other, ".alert").contains("the cable may pass in front of the lens")
  other.click("Open the template")
  expect text(other, ".sheet .alert").contains("the cable may pass in front of the lens")
}

test "a cable steps aside on its way to the farther edge too" {
  // This driver's view is above the camera, and the camera's own view is below it.
  van = Van { ..panel_van, drivers: [Driver { ..panel_van.drivers[2], height: 640 }] }
  tab = open_fleet(fleet_of(van, sample_kit, choice: Point { x: 0, y: 490 }))
  expect tab.is_visible("This position passes") and text(tab, ".alert") == ""
  expect text(tab, "#checks li:last-child") == "Tall driver: view is clear"
  tab.click("Open the template")
  expect outline(tab, ".overview .cable") == "0,490 -69,490 -69,1000 -840,1000"
  expect text(tab, ".figures dd").ends_with("2.3 m") and text(tab, ".alert") == ""
}

fn legs(tab: BrowserTab) -> List<Text> {
  expect text(tab, "#template-position") == "200 mm down, on the centerline"
  tab.click("Open the template")
  tab.texts(css(".legs div"))
}

test "the Panel van's cable goes around its mirror, and may cross a sticker or a zone" {
  kind = each(AreaKind.sticker, :no_mount)
  areas: List<Area> = each([], [area("Tag", kind, (-170, 80), (100, 60))])
  tab = open_fleet(fleet_of(Van { ..panel_van, areas }, sample_kit))
  expect legs(tab) == [
    "To the left, past the mirror 125 mm",
    "Up to the headliner 200 mm",
    "Along the headliner 575 mm",
    "Down the left pillar 1,010 mm",
    "On to the power 600 mm",
    "Slack 300 mm",
    "Total, rounded up 2,900 mm",
  ]
  expect outline(tab, ".overview .cable") == "0,200 -125,200 -125,0 -700,0 -840,1000"
  expect text(tab, ".alert") == ""
}

test "a cable goes on past a fitting that's beside the mirror" {
  van = Van { ..panel_van, areas: [area("Toll tag", :fitting, (-170, 80), (100, 60))] }
  tab = open_fleet(fleet_of(van, sample_kit))
  expect legs(tab)[..3] == [
    "To the left, past the mirror and Toll tag 230 mm",
    "Up to the headliner 200 mm",
    "Along the headliner 470 mm",
  ]
  expect text(tab, ".alert") == ""
}

test "a cable on the trim passes a fitting with no warning" {
  van = Van {
    ..panel_van,
    areas: [area("Housing", :fitting, (0, 120), (240, 240))],
    power: Power { ..panel_van.power, side: :right },
  }

  tab = open_fleet(fleet_of(van, sample_kit))
  expect text(tab, "#template-position") == "110 mm down, 200 mm left of center"
  expect tab.is_visible("Needs 3.0 m of cable") and text(tab, ".alert") == ""
  tab.click("Open the template")
  expect text(tab, ".legs dd") == "110 mm | 900 mm | 1,010 mm | 600 mm | 300 mm | 3,000 mm"
  expect text(tab, ".alert") == ""
}

test "a long name in a leg doesn't break its length across two lines" {
  areas = [area("Rain and light sensor housing", :fitting, (-170, 80), (100, 60))]
  tab = open_fleet(fleet_of(Van { ..panel_van, areas }, sample_kit))
  tab.click("Open the template")

  // These are 230 mm and 200 mm.
  widths = tab.bounding_boxes(css(".legs div:nth-child(-n + 2) dd")).map(box => box.width)
  expect widths[0].is_near(widths[1], 0.1)
}

const left_tag = area("Left tag", :fitting, (-130, 200), (60, 40))

test "a cable steps away from the power if a fitting is on that side" {
  tab = open_fleet(fleet_of(Van { ..panel_van, areas: [left_tag] }, sample_kit))
  expect legs(tab)[..3] == [
    "To the right, past the mirror 125 mm",
    "Up to the headliner 200 mm",
    "Along the headliner 825 mm",
  ]
  expect text(tab, ".figures dd").ends_with("3.1 m") and text(tab, ".alert") == ""
}

test "a cable with no clear way goes straight, and the page and the sheet name what it's too near" {
  sides: List<Area> = [left_tag, area("Right tag", :fitting, (130, 200), (60, 40))]
  (areas, names) = each(
    (sides, "Mirror"),
    (sides + [area("Toll tag", :fitting, (0, 30), (90, 30))], "Mirror, Toll tag"),
  )

  warning = "The cable has no clear way past: {names}. Lead it around."
  tab = open_fleet(fleet_of(Van { ..panel_van, areas }, sample_kit))
  expect text(tab, ".alert") == warning and tab.is_visible("Needs 2.9 m of cable")
  expect legs(tab)[0] == "Up to the headliner 200 mm" and text(tab, ".sheet .alert") == warning
}

test "a sheet draws every area, and its footer names them, even if it has no template" {
  tag = area("Toll tag", :fitting, (300, 170), (90, 30))
  sticker = area("Inspection", :sticker, (600, 900), (80, 60))
  zone = area("Law", :no_mount, (400, 500), (200, 200))
  named = "Keep-out areas: Toll tag (fitting), Inspection (sticker), Law (no-mount zone)."
  tab = open_fleet(fleet_of(Van { ..upright_van, areas: [tag, sticker, zone] }, plain_kit))
  tab.click("Open the template")
  expect text(tab, ".overview .area-name") == "Toll tag | Inspection | Law"
  expect outline(tab, ".overview .fitting") == "255,155 345,155 345,185 255,185"
  expect outline(tab, ".overview .sticker") == "560,870 640,870 640,930 560,930"
  expect outline(tab, ".overview .no_mount") == "300,400 500,400 500,600 300,600"
  expect text(tab, ".sheet footer").ends_with("Checked for: Short, Tall. {named}")

  everywhere = area("Law", :no_mount, (0, 500), (2600, 1400))
  barred = open_fleet(fleet_of(Van { ..upright_van, areas: [tag, sticker, everywhere] }, plain_kit))
  go_to(barred, "Template")
  expect barred.count(css(".cutout")) == 0 and text(barred, ".sheet footer").ends_with(named)
}

test "a position that fails is never printed" {
  tab = open_fleet(test_fleet())
  tab.press_in(drawing, "shift+up")
  expect tab.is_visible("This position fails")
  tab.click("Open the template")
  expect text(tab, ".figures dd") == "170 mm | 175 mm left of center | ±10 mm | 2.8 m"
}

test "a model with no position gets its reasons in place of a template" {
  tab = open_fleet(test_fleet())
  go_to(tab, "Template")
  expect (tab.count(css(".cutout")), tab.count(css(".reasons"))) == (1, 0)
  tab.type("Van model", "Dark")
  expect tab.is_visible("Do not install: no position works")
  expect (tab.count(css(".cutout")), tab.count(css(".reasons li"))) == (0, 2)
}

test "on paper, the cutout is full size and the controls are gone" {
  tab = open_fleet(test_fleet())
  open_section(tab, "Camera")
  enter(tab, "Body width", "125")
  enter(tab, "Lens right", "-30")
  tab.click("Open the template")
  expect tab.is_visible("Print")
  tab.set_printing(true)
  expect not tab.is_visible("Print") and not tab.is_visible("Undo")

  // A browser has 96 pixels to the inch.
  body = tab.bounding_box(css(".cutout rect"))
  expect (body.width * 25.4 / 96.0).is_near(125.0, 0.1)
    and (body.height * 25.4 / 96.0).is_near(60.0, 0.1)
  expect tab.attribute(css(".cutout circle"), "cx") == "-30"
}

// A mark on the cutout, in millimeters on paper. x and y go from the outline's middle to its own.
data Mark { x: F64, y: F64, width: F64, height: F64 }

fn mark_on_paper(tab: BrowserTab, target: Str) -> Mark {
  (body, box) = (tab.bounding_box(css(".cutout rect")), tab.bounding_box(target))
  millimeters = 25.4 / 96.0
  Mark {
    x: (box.x + box.width / 2.0 - body.x - body.width / 2.0) * millimeters,
    y: (box.y + box.height / 2.0 - body.y - body.height / 2.0) * millimeters,
    width: box.width * millimeters,
    height: box.height * millimeters,
  }
}

test "on paper, the bar is 100 mm or 4 in long, and each mark is where it is on the camera" {
  set_time_limit(120s)
  (length, name) = each((100.0, "100 mm"), (101.6, "4 in"))
  (width, height, right, down) = each((125, 61, -30, 18), (160, 120, 45, -50), (20, 20, 0, 0))
  camera = Camera { ..plain_kit.camera, width, height, lens_right: right, lens_down: down }
  tab = open_fleet(fleet_of(upright_van, Kit { ..plain_kit, camera }))
  tab.click("Open the template")
  if name == "4 in" { tab.click("Inches") }
  tab.set_printing(true)

  (body, bar) = (mark_on_paper(tab, css(".cutout rect")), mark_on_paper(tab, css(".cutout .scale")))
  expect body.width.is_near(F64(width), 0.1) and body.height.is_near(F64(height), 0.1)
  expect bar.width.is_near(length, 0.1)
  expect tab.has_text(css(".cutout"), "This bar must measure {name}.")

  (lens, cross) =
    (mark_on_paper(tab, css(".cutout circle")), mark_on_paper(tab, css(".cutout .cross")))
  expect lens.x.is_near(F64(right), 0.1) and lens.y.is_near(F64(down), 0.1)
  expect cross.x.is_near(0.0, 0.1) and cross.y.is_near(0.0, 0.1)
  expect mark_on_paper(tab, css(".cutout text", text: "TOP")).y < -body.height / 2.0
  expect mark_on_paper(tab, css(".cutout .arrow")).y.is_near(2.0 - body.height / 2.0, 0.1)

  // Whatever is outside the drawing's frame is cut off.
  frame = mark_on_paper(tab, css(".cutout svg"))
  for mark in [body, bar] {
    expect 2.0 * (mark.x - frame.x).abs() + mark.width < frame.width
    expect 2.0 * (mark.y - frame.y).abs() + mark.height < frame.height
  }
}
