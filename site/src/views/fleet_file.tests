import test_tabs { BrowserTab, css, open_tab, role }
import ../helpers { open_fleet, saved_fleet, test_fleet, text }
import ../rules/geometry { Point }

with test_tabs

fn choose_file(tab: BrowserTab, contents: Str) {
  tab.click(role(:tab, "Fleet"))
  tab.add_file("fleet.json", "application/json", contents.bytes)
  tab.type(css("input[type=file]"), "fleet.json")
}

test "a saved file opens in another browser, and that can be undone" {
  mine = open_fleet()
  mine.click(role(:tab, "Fleet"))
  mine.click("Save to a file")
  theirs = open_tab("/", browser: "colleague")
  choose_file(theirs, mine.downloads()[0].text())
  expect saved_fleet(theirs) == test_fleet() and text(theirs, "td .link") == "Upright | Dark"
  theirs.click("Undo")
  expect text(theirs, "td .link") == "Panel van | City van | Step van"
}

test "a file with an impossible measurement changes nothing" {
  tab = open_fleet()
  choose_file(tab, json.encode(test_fleet()).replace(`"slope":90`, `"slope":0`))
  expect text(tab, ".toast").contains("That file isn't a fleet")
    and text(tab, ".toast").contains("slope")
  expect saved_fleet(tab) == test_fleet()
}

test "a file whose position is far off the glass opens, and gets the suggested one" {
  var far = test_fleet()
  far.change_model(1, model => model.choice = Point { x: 9_000_000_000_000_000, y: 200 })
  tab = open_fleet()
  choose_file(tab, json.encode(far))
  tab.reload()
  expect text(tab, "#template-position") == "170 mm down, 175 mm left of center"
  expect text(tab, ".alert").starts_with("Your position no longer passes")
}
