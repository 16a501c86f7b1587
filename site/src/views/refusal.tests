import test_tabs
import ../helpers { open_fleet, text }

test "a model with no template lists its reasons, and shows a near miss" with test_tabs {
  tab = open_fleet()
  expect not tab.is_visible("No position works")
  tab.type("Van model", "Dark")
  expect tab.is_visible("No position works") and text(tab, "#template-position") == ""

  // There are 293 columns and 101 rows, of which the mirror takes 65 columns in 37 rows.
  expect tab.is_visible("The camera fits at 29,593 positions, and every one fails.")
  expect text(tab, ".reasons b") == "Too close to the mirror | View crosses the tinted band"
  expect text(tab, ".reasons span") == "Rules out 2,405. | Rules out the last 27,188."

  for _ in 0..5 { tab.press_in(helpers.drawing, "shift+up") }
  expect text(tab, "#checks .broken") != "View crosses the tinted band"
  tab.click("Show where only this fails")
  expect text(tab, "#checks .broken") == "View crosses the tinted band"
}
