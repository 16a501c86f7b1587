import test_tabs { css, open_tab }
import ../helpers { enter, fleet_of, go_to, open_fleet, open_section, test_fleet, text, walk }
import ../rules/fixtures { area, plain_kit, upright_van }
import ../rules/geometry { Point }
import ../rules/glass { Glass }
import ../rules/samples { panel_van, sample_kit }
import ../rules/van { Mirror, Van }
import ../rules/wipers { Wiper }

test "a model with no template lists its reasons, and shows a near miss" with test_tabs {
  tab = open_fleet(test_fleet())
  expect not tab.is_visible("No position works")
  tab.type("Van model", "Dark")
  expect tab.is_visible("No position works") and text(tab, "#template-position") == ""

  // There are 293 columns and 101 rows, of which the mirror takes 65 columns in 37 rows.
  expect tab.is_visible("The camera fits at 29,593 positions, and every one fails.")
  expect text(tab, ".reasons b") == "Too close to the mirror | View crosses the tinted band"
  expect text(tab, ".reasons span") == "Rules out 2,405. | Rules out the last 27,188."

  walk(tab, down: -250)
  expect text(tab, "#checks .broken") != "View crosses the tinted band"
  tab.click("Show where only this fails")
  expect text(tab, "#checks .broken") == "View crosses the tinted band"
}

test "each reason counts only the positions that the ones above it left" with test_tabs {
  // The blade is off the glass. Of the 293 columns and 101 rows, the mirror takes 65 columns in 37
  // rows. The band takes the top 22 rows, less the mirror's columns in 20 of them.
  van = Van {
    ..upright_van,
    glass: Glass { ..upright_van.glass, height: 600 },
    wipers: [Wiper { ..upright_van.wipers[0], drop: 400, reach: 200, blade: 200 }],
  }

  expect text(open_fleet(fleet_of(van, plain_kit)), ".reasons span")
    == "Rules out 2,405. | Rules out 5,146 more. | Rules out the last 22,042."

  bare = Van {
    ..van,
    glass: Glass { ..van.glass, tint: 0 },
    mirror: Mirror { ..van.mirror, is_fitted: false },
  }

  expect text(open_fleet(fleet_of(bare, plain_kit)), ".reasons span") == "Rules out all 29,593."
}

fn slip(wiper: Int) -> Text {
  "Wiper {wiper}: the blade is longer than pivot to tip, so check both"
}

fn blade_field(wiper: Int) -> Text {
  css("fieldset:nth-of-type({wiper}) [aria-label='Blade length']")
}

test "a wiper whose two lengths are swapped fails every position" with test_tabs {
  swapped = Wiper { ..panel_van.wipers[0], reach: 700, blade: 980 }
  van = Van { ..panel_van, wipers: [swapped, panel_van.wipers[1]] }
  tab = open_fleet(fleet_of(van, sample_kit, choice: Point { x: -400, y: 850 }))
  expect text(tab, "#template-position") == ""
  expect text(tab, "#checks .broken") == slip(1) and text(tab, ".reasons b") == slip(1)
}

test "a blade can be as long as pivot to tip, and a longer one is kept but fails" with test_tabs {
  tab = open_tab("/")
  open_section(tab, "Wipers")
  enter(tab, blade_field(1), "980")
  expect text(tab, "#template-position") == "200 mm down, on the centerline"
  enter(tab, blade_field(1), "981")
  expect text(tab, "#template-position") == "" and text(tab, ".reasons b") == slip(1)
  expect tab.value(blade_field(1)) == "981" and tab.attribute(css("path.workable"), "d") == ""
  tab.click("Undo")
  expect text(tab, "#template-position") == "200 mm down, on the centerline"
}

test "each impossible wiper is a reason, whatever else is wrong" with test_tabs {
  tab = open_tab("/")
  tab.type("Van model", "Step van")
  total = "The camera fits at 45,331 positions, and every one fails."
  expect tab.is_visible(total)
  open_section(tab, "Wipers")
  enter(tab, blade_field(2), "741")
  expect text(tab, ".reasons b") == slip(2)
  enter(tab, blade_field(1), "741")
  expect text(tab, ".reasons b") == "{slip(1)} | {slip(2)}" and tab.is_visible(total)
  expect text(tab, ".reasons span") == "Rules out all 45,331. | Rules out all 45,331."
  expect text(tab, "#checks .broken").starts_with("{slip(1)} | {slip(2)}")

  go_to(tab, "Template")
  expect text(tab, ".sheet .reasons b") == "{slip(1)} | {slip(2)}"
  go_to(tab, "Fleet")
  expect text(tab, ".summary").ends_with("{slip(1)}. {slip(2)}.")
}

test "a listed driver's near miss fails the drivers in between too, and nothing else"
    with test_tabs {
  tab = open_tab("/")
  tab.type("Van model", "Step van")
  for (from_end, name) in [(2, "Short driver"), (1, "Tall driver")] {
    tab.click(
      css(".reasons li:nth-last-child({from_end}) button", text: "Show where only this fails")
    )
    expect text(tab, "#checks .broken")
      == "{name}: view is blocked | Drivers in between: view is blocked"
  }
}

test "an area is a reason, and a near miss keeps out of every other area" with test_tabs {
  // Between them, these cover the glass. They meet on the centerline.
  areas = [
    area("Left", :no_mount, (-400, 500), (800, 1000), margin: 0),
    area("Right", :sticker, (400, 500), (800, 1000), margin: 0),
  ]
  tab = open_fleet(fleet_of(Van { ..upright_van, areas }, plain_kit))
  expect text(tab, ".reasons b") == "Too close to the mirror | Left: in the way | Right: in the way"
  tab.click(css(".reasons li:nth-child(2) button"))
  expect text(tab, "#position") == "160 mm down, 165 mm left of center"
  expect text(tab, "#checks .broken") == "Left: in the way"
}
