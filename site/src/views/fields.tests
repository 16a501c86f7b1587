import test_tabs
import ../helpers { enter, open_fleet, text }

with test_tabs

test "a measurement that's out of range is told the range" {
  tab = open_fleet()
  enter(tab, "Slope", "15")
  expect text(tab, ".toast").starts_with("Slope: Enter 20 to 90 degrees.")
  expect tab.value("Slope") == "90"
}
