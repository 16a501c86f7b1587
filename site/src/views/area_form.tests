import test_tabs { BrowserTab, css, open_tab }
import ../helpers {
  enter, fill, fleet_of, go_to, open_fleet, open_section, saved_fleet, text, walk,
}
import ../rules/fixtures { area }
import ../rules/geometry { Point }
import ../rules/samples { panel_van, sample_kit }
import ../rules/van { Van }

with test_tabs

const toll_tag = area("Toll tag", :fitting, (175, 200), (90, 30))

// Enters a model's first area.
fn add(tab: BrowserTab, wanted: Area) {
  open_section(tab, "Keep-out areas")
  tab.click("Add an area")
  enter(tab, "Area name", wanted.name)
  tab.type("Kind", wanted.kind.label)
  expect tab.value("Keep clear by") == "10"
  fill(tab, [
    ("Area across", wanted.across), ("Area down", wanted.down), ("Area width", wanted.width),
    ("Area height", wanted.height), ("Keep clear by", wanted.margin),
  ])
}

fn names(tab: BrowserTab) -> List<Text> {
  saved_fleet(tab).models[0].van.areas.map(it => "{it.name}")
}

// The sheet's position, room for error and length of cable.
fn figures(tab: BrowserTab) -> Text {
  tab.click("Open the template")
  shown = text(tab, ".figures dd")
  go_to(tab, "Placement")
  shown
}

test "each field of an area sets its own measurement, and each change can be undone" {
  tab = open_tab("/")
  wanted = area("Inspection", :sticker, (-610, 880), (70, 95), margin: 33)
  add(tab, wanted)
  expect saved_fleet(tab).models.map(model => model.van.areas.size) == [1, 0, 0]
  expect saved_fleet(tab).models[0].van.areas == [wanted]
  tab.click("Remove area 1")
  expect names(tab) == []
  for _ in 0..2 { tab.click("Undo") }
  expect saved_fleet(tab).models[0].van.areas == [Area { ..wanted, margin: 10 }]
}

fn expect_beside_housing(tab: BrowserTab) {
  expect figures(tab) == "110 mm | 200 mm left of center | ±10 mm | 2.6 m"
  tab.click("Open the template")
  expect text(tab, ".legs div:first-child") == "Up to the headliner 110 mm"
  go_to(tab, "Placement")
  walk(tab, right: 200, down: 90)
  expect text(tab, "#position") == "200 mm down, on the centerline"
  expect text(tab, "#checks .broken") == "Sensor housing: in the way"
}

test "a housing moves the template, after a reload, in a duplicate and from a file too" {
  set_time_limit(120s)
  tab = open_tab("/")
  add(tab, area("Sensor housing", :fitting, (0, 120), (240, 240)))
  expect text(tab, "#template-position") == "110 mm down, 200 mm left of center"
  tab.reload()
  expect_beside_housing(tab)

  go_to(tab, "Fleet")
  tab.click("Duplicate Panel van")
  expect_beside_housing(tab)

  go_to(tab, "Fleet")
  tab.click("Save to a file")
  theirs = open_tab("/", browser: "colleague")
  helpers.replace_from_file(theirs, tab.downloads()[0].text())
  theirs.click("Open Panel van 2")
  expect_beside_housing(theirs)
}

test "the suggestion keeps its room for error beyond an area's margin" {
  // The tag is 75 mm from the body.
  tab = open_tab("/")
  add(tab, Area { ..toll_tag, margin: 64 })
  expect text(tab, "#template-position") == "200 mm down, on the centerline"
  enter(tab, "Keep clear by", "65")
  expect text(tab, "#template-position") == "200 mm down, 5 mm left of center"
}

test "the manager's position stays until it's within an area's margin" {
  van = Van { ..panel_van, areas: [Area { ..toll_tag, margin: 74 }] }
  tab = open_fleet(fleet_of(van, sample_kit, choice: Point { x: 0, y: 200 }))
  expect figures(tab).starts_with("200 mm | on the centerline | none") and text(tab, ".alert") == ""
  open_section(tab, "Keep-out areas")
  enter(tab, "Keep clear by", "75")
  expect text(tab, "#template-position") == "200 mm down, 15 mm left of center"
  expect text(tab, ".alert").starts_with("Your position no longer passes")
  tab.click("Undo")
  expect text(tab, "#template-position") == "200 mm down, on the centerline"
}

test "a no-mount zone can take one side of a model, or all of it" {
  set_time_limit(120s)
  tab = open_tab("/")
  go_to(tab, "Fleet")
  before = tab.texts(css("tbody tr"))
  tab.click("Open City van")
  add(tab, area("Driver's side", :no_mount, (-400, 460), (800, 920), margin: 0))
  expect text(tab, "#template-position") == "115 mm down, 190 mm right of center"
  expect tab.is_visible("Needs 2.2 m of cable")

  fill(tab, [("Area across", 0), ("Area width", 2600)])
  expect tab.attribute(css("path.workable"), "d") == "" and text(tab, "#template-position") == ""
  expect text(tab, ".reasons b") == "Too close to the mirror | Driver's side: in the way"
  go_to(tab, "Fleet")
  after = tab.texts(css("tbody tr"))
  expect after[0] == before[0] and after[1] != before[1] and after[2] == before[2]
}

test "a name that's blank or taken is refused, though another model may have it" {
  van = Van { ..panel_van, areas: [toll_tag, Area { ..toll_tag, name: "Other" }] }
  tab = open_fleet(fleet_of(van, sample_kit))
  open_section(tab, "Keep-out areas")
  second = css("details[open] fieldset:nth-of-type(2) label.whole input")
  for name in [" ", "Toll tag", " toll TAG", "Toll  tag"] { enter(tab, second, name) }
  expect tab.is_visible("This model already has an area called “Toll tag”.")
  expect names(tab) == ["Toll tag", "Other"] and tab.value(second) == "Other"
  enter(tab, second, " OTHER ")
  expect names(tab) == ["Toll tag", "OTHER"]

  go_to(tab, "Fleet")
  tab.click("Add a model")
  add(tab, toll_tag)
  expect saved_fleet(tab).models[1].van.areas == [toll_tag]
}

test "a new area's number skips one that's in use, and an area can respell its own name" {
  tab = open_tab("/")
  open_section(tab, "Keep-out areas")
  for button in ["Add an area", "Add an area", "Remove area 1", "Add an area"] { tab.click(button) }
  expect names(tab) == ["Area 2", "Area 3"]
  enter(tab, css("details[open] fieldset:nth-of-type(1) label.whole input"), "  AREA 2 ")
  expect names(tab) == ["AREA 2", "Area 3"] and text(tab, ".toast") == ""
}

test "a measurement that's out of range is refused" {
  tab = open_fleet(fleet_of(Van { ..panel_van, areas: [toll_tag] }, sample_kit))
  open_section(tab, "Keep-out areas")
  for (field, entry) in [("Area width", "9"), ("Area height", "1401"), ("Keep clear by", "-1")] {
    enter(tab, field, entry)
  }

  expect tab.is_visible("Area width: Enter 10 to 2600 mm.") and tab.value("Area width") == "90"
  expect saved_fleet(tab).models[0].van.areas == [toll_tag]
}

test "areas can be added until there are 12, and each gets a name of its own" {
  areas = List.filled_by(11, i => Area { ..toll_tag, name: "area {i + 2}" })
  tab = open_fleet(fleet_of(Van { ..panel_van, areas }, sample_kit))
  open_section(tab, "Keep-out areas")
  tab.click("Add an area")
  expect names(tab).last() == "Area 13" and tab.is_disabled("Add an area")
  expect tab.is_visible("A model can have at most 12 areas.")
  tab.click("Remove area 2")
  expect names(tab)[..2] == ["area 2", "area 4"] and not tab.is_disabled("Add an area")
}
