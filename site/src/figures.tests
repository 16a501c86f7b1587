import test_tabs { BrowserTab, css, open_tab }
import ./helpers {
  drop_at, fleet_of, go_to, open_fleet, replace_from_file, saved_fleet, text, walk,
}
import ./rules/fixtures { plain_kit, tinted_van, upright_van }
import ./rules/samples { panel_van, sample_fleet, sample_kit }
import ./rules/van { Power, Van }

with test_tabs

fn turn_to_inches(tab: BrowserTab) {
  go_to(tab, "Template")
  tab.click("Inches")
}

const panel_inches = "7 7/8 in | on the centerline | ±3/8 in | 9 ft 6 in"

test "the Panel van's sheet reads as a tape does" {
  tab = open_tab("/")
  turn_to_inches(tab)
  expect text(tab, ".figures dd") == panel_inches and text(tab, ".alert") == ""
  expect text(tab, ".overview text") == "7 7/8 in"
  expect text(tab, ".steps li:first-child")
    == "From inside, measure 7 7/8 in down the glass's centerline. Mark the spot."
  expect text(tab, ".legs dd")
    == "5 in | 7 7/8 in | 22 3/4 in | 39 7/8 in | 23 5/8 in | 11 7/8 in | 9 ft 6 in"
  expect text(tab, ".sheet footer").starts_with(
    "For glass 55 1/8 in wide at the top, 66 1/8 in at the bottom and 39 3/8 in high, at 48°, "
      + "with 4 3/4 in of tint. The camera is 4 3/8 × 2 1/2 × 1 3/4 in. Checked for"
  )
  expect not text(tab, ".sheet").contains("mm")
}

test "the switch changes no other screen, even while a position is being tried" {
  tab = open_tab("/")
  expect text(tab, ".status-panel p") == "200 mm down, on the centerline | Needs 2.9 m of cable"
  walk(tab, down: -50)
  expect tab.is_visible("This position fails")
  screens = ["Placement", "Fleet"]
  before = screens.map(screen => contents(tab, screen))
  turn_to_inches(tab)
  expect text(tab, ".figures dd") == panel_inches
  expect screens.map(screen => contents(tab, screen)) == before
  expect saved_fleet(tab).models == sample_fleet().models
}

fn contents(tab: BrowserTab, screen: Str) -> Text {
  go_to(tab, screen)
  text(tab, "main")
}

test "every model's sheet is in inches, and the reasons are the same" {
  tab = open_tab("/")
  go_to(tab, "Template")
  tab.click("Every model")
  (city, step) = (".sheet:nth-of-type(2)", ".sheet:nth-of-type(3)")
  reasons = text(tab, "{step} .reasons li")
  tab.click("Inches")
  expect text(tab, "{city} .figures dd")
    == "4 1/2 in | 7 1/2 in left of center | ±3/8 in | 8 ft 6 in"
  expect text(tab, "{city} .steps")
    .contains("4 1/2 in down the glass's centerline, then 7 1/2 in left of")
  expect text(tab, "{city} .legs dd")
    == "4 5/8 in | 30 3/8 in | 36 3/4 in | 17 3/4 in | 11 7/8 in | 8 ft 6 in"
  expect text(tab, "{step} header p") == "Do not install: no position works"
  expect reasons != "" and text(tab, "{step} .reasons li") == reasons
  expect text(tab, "{step} footer").starts_with("For glass 66 7/8 in wide at the top, 70 1/8 in at")
}

test "each leg is rounded up to an eighth, and their sum to six inches" {
  (run, slack, expected) = each(
    (676, 300, "26 5/8 in | 11 7/8 in | 9 ft 6 in"),
    (677, 300, "26 3/4 in | 11 7/8 in | 10 ft"),
    (600, 254, "23 5/8 in | 10 in | 9 ft 6 in"),
    (600, 255, "23 5/8 in | 10 1/8 in | 9 ft 6 in"),
    (600, 0, "23 5/8 in | 0 in | 8 ft 6 in"),
  )

  var kit = sample_kit
  kit.cable_slack = slack
  tab = open_fleet(fleet_of(Van { ..panel_van, power: Power { side: :left, run } }, kit))
  turn_to_inches(tab)
  expect text(tab, ".legs dd") == "5 in | 7 7/8 in | 22 3/4 in | 39 7/8 in | {expected}"
  expect tab.texts(css(".figures dd")).last() == tab.texts(css(".legs dd")).last()
}

test "the switch is off at first, and is undone and saved like a measurement" {
  set_time_limit(120s)
  tab = open_tab("/")
  go_to(tab, "Template")
  metric = text(tab, ".sheet")
  expect not tab.is_checked("Inches")
  tab.click("Inches")
  if each(true, false) { tab.click("Undo") } else { tab.press("control+z") }
  expect not tab.is_checked("Inches") and text(tab, ".sheet") == metric
  expect text(tab, ".figures dd") == "200 mm | on the centerline | ±10 mm | 2.9 m"
  expect metric.contains("This bar must measure 100 mm.")

  tab.click("Redo")
  tab.reload()
  go_to(tab, "Fleet")
  tab.click("Save to a file")
  theirs = open_tab("/", browser: "colleague")
  replace_from_file(theirs, tab.downloads()[0].text())
  for either in [tab, theirs] {
    go_to(either, "Template")
    expect either.is_checked("Inches") and text(either, ".figures dd") == panel_inches
  }
}

test "the room for error in inches isn't just the millimeters converted" {
  (right, down, metric, in_eighths) = each(
    (275, 195, "±10 mm", "7 5/8 in | 10 7/8 in right of center | ±1/4 in"),
    (185, 150, "±4 mm", "5 7/8 in | 7 1/4 in right of center | none"),
  )

  tab = open_tab("/")
  drop_at(tab, right, down)
  tab.click("Open the template")
  expect text(tab, ".figures dd")
    .starts_with("{down} mm | {right} mm right of center | {metric} | ")
  tab.click("Inches")
  expect text(tab, ".figures dd").starts_with("{in_eighths} | ")
}

test "where the nearest eighth would fail, the whole sheet has the next one, and says why" {
  // The band calls for 160 mm down, and 6 1/4 in is 158.75 mm.
  tab = open_fleet(fleet_of(tinted_van(152), plain_kit, choice: Point { x: 175, y: 160 }))
  turn_to_inches(tab)
  expect text(tab, ".figures dd") == "6 3/8 in | 6 7/8 in right of center | none | 10 ft 6 in"
  expect text(tab, ".overview text") == "6 3/8 in" and text(tab, ".alert") == moved_note
  expect text(tab, ".steps")
    .contains("6 3/8 in down the glass's centerline, then 6 7/8 in right of")
}

test "where no eighth passes, the position stays in millimeters, and the sheet says why" {
  tab = open_fleet(fleet_of(panel_van, sample_kit, choice: Point { x: 415, y: 895 }))
  turn_to_inches(tab)
  expect text(tab, ".figures dd").starts_with("895 mm | 415 mm right of center | none | ")
  expect text(tab, ".overview text") == "895 mm" and text(tab, ".alert") == metric_note
  expect text(tab, ".steps").contains("895 mm down the glass's centerline, then 415 mm right of")
  expect tab.texts(css(".legs dd")).all(leg => not leg.contains("mm"))
  expect tab.count(css(".cutout")) == 1
}

test "the drawing has room for the longest distance" {
  tab = open_fleet(fleet_of(upright_van, plain_kit, choice: Point { x: 400, y: 950 }))
  turn_to_inches(tab)
  expect text(tab, ".overview text") == "37 3/8 in"
  (whole, words) = (tab.bounding_box(css(".overview")), tab.bounding_box(css(".overview text")))
  expect words.x + words.width < whole.x + whole.width
}
