import test_tabs { css }
import ../helpers { enter, fleet_of, open_fleet, open_section, saved_fleet, test_fleet, text }
import ../rules/fixtures { area, plain_kit, upright_van }
import ../rules/van { Van }

with test_tabs

test "a measurement that's out of range is told the range" {
  tab = open_fleet(test_fleet())
  enter(tab, "Slope", "15")
  expect text(tab, ".toast").starts_with("Slope: Enter 20 to 90 degrees.")
  expect tab.value("Slope") == "90"
}

test "every measurement's field names a range that has its value in it, and saves nothing" {
  set_time_limit(120s)
  tab = open_fleet(fleet_of(Van { ..upright_van, drivers: [upright_van.drivers[0]] }, plain_kit))
  before = saved_fleet(tab)
  var checked = 0
  for i, title in tab.texts(css("summary")) {
    if i > 0 { open_section(tab, title) }
    for label in tab.texts(css("details[open] label:has(.input)")) {
      field = label.strip_suffix(" mm") else label.strip_suffix(" °") else label
      amount = tab.value(field).to_int() else panic("the field has no number")
      enter(tab, field, "99999")
      advice = text(tab, ".toast").strip_prefix("{field}: ") else ""
      ["Enter", low, "to", high, ..] = advice.split(' ').list() else panic("no range is shown")
      expect (low.to_int() else amount + 1) <= amount <= (high.to_int() else amount - 1)
      tab.click("Dismiss")
      checked += 1
    }
  }

  expect checked >= 32 and saved_fleet(tab) == before
}

fn is_sideways(label: Str) -> Bool {
  label.lower_ascii().words().list().any(word => word is "across" | "left" | "right")
}

test "every section that has a left and a right says from where they're seen" {
  set_time_limit(120s)
  van = Van { ..upright_van, areas: [area("Tag", :sticker, (0, 900), (10, 10))] }
  tab = open_fleet(fleet_of(van, plain_kit))
  var sideways = 0, unexplained = List<Text>()
  for i, title in tab.texts(css("summary")) {
    if i > 0 { open_section(tab, title) }
    has_number = tab.texts(css("details[open] label:has(.input)")).any(is_sideways)
    has_side = tab.count(css("details[open] select:has(option[value=left])")) > 0
    if not has_number and not has_side { continue }
    sideways += 1
    advice = text(tab, "details[open] small")
    if not advice.contains("from the cab")
        or (has_number and not advice.contains("left is negative")) {
      unexplained.push(title)
    }
  }

  expect unexplained == [] and sideways >= 6
}
