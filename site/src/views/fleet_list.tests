import test_tabs { BrowserTab, css, role }
import ../helpers { drawing, enter, open_fleet, open_section, text }

with test_tabs

fn go_to(tab: BrowserTab, screen: Str) { tab.click(role(:tab, screen)) }

test "each model has one position or its reasons, and one sheet" {
  tab = open_fleet()
  go_to(tab, "Fleet")
  expect tab.is_visible("Templates for 1 of 2 models")
  expect text(tab, ".badge") == "Has a template | No position works"
  expect text(tab, ".summary")
    == "170 mm down, 175 mm left of center | Too close to the mirror. View crosses the tinted band."
  expect text(tab, ".cable") == "2.8 m | –"
  tab.click("All sheets")
  expect text(tab, ".sheet h2") == "Upright | Dark" and tab.count(css(".cutout")) == 1
  tab.click("Every model")
  expect text(tab, ".sheet h2") == "Upright"
}

test "the list and every sheet have the manager's position, as soon as she moves it" {
  tab = open_fleet()
  go_to(tab, "Fleet")
  tab.click("Open Upright")
  tab.press_in(drawing, "shift+down")
  tab.press_in(drawing, "right")
  go_to(tab, "Fleet")
  expect text(tab, ".summary").starts_with("220 mm down, 170 mm left of center | ")
  tab.click("All sheets")
  expect text(tab, ".figures dd") == "220 mm | 170 mm left of center | ±9 mm | 2.9 m"
}

test "the list follows a change to a model, and a change to the kit" {
  tab = open_fleet()
  go_to(tab, "Fleet")
  tab.click("Open Upright")
  enter(tab, "Tinted band", "230")
  go_to(tab, "Fleet")
  expect text(tab, ".cable") == "3.1 m | –"
  tab.click("Open Dark")
  expect tab.value("Model name") == "Dark"
  open_section(tab, "Camera")
  enter(tab, "Cable slack", "1300")
  go_to(tab, "Fleet")
  expect text(tab, ".cable") == "4.1 m | –"
}

test "models are added, duplicated and deleted, and Undo brings one back" {
  tab = open_fleet()
  go_to(tab, "Fleet")
  tab.click("Delete Upright")
  expect tab.is_disabled("Delete Dark") and tab.is_visible("Templates for 0 of 1 model")
  tab.click("Undo")
  tab.click("Duplicate Dark")
  expect tab.is_focused("Model name") and tab.value("Tinted band") == "600"
  go_to(tab, "Fleet")
  tab.click("Add a model")
  go_to(tab, "Fleet")
  expect text(tab, "td .link") == "Upright | Dark | Dark 2 | New van"
}
