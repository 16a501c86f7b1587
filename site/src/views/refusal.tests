import test_tabs
import ../helpers { open_fleet, open_van, text }
import ../rules/fixtures { upright_van }
import ../rules/glass { Glass }
import ../rules/van { Mirror, Van }
import ../rules/wipers { Wiper }

test "a model with no template lists its reasons, and shows a near miss" with test_tabs {
  tab = open_fleet()
  expect not tab.is_visible("No position works")
  tab.type("Van model", "Dark")
  expect tab.is_visible("No position works") and text(tab, "#template-position") == ""

  // There are 293 columns and 101 rows, of which the mirror takes 65 columns in 37 rows.
  expect tab.is_visible("The camera fits at 29,593 positions, and every one fails.")
  expect text(tab, ".reasons b") == "Too close to the mirror | View crosses the tinted band"
  expect text(tab, ".reasons span") == "Rules out 2,405. | Rules out the last 27,188."

  for _ in 0..5 { tab.press_in(helpers.drawing, "shift+up") }
  expect text(tab, "#checks .broken") != "View crosses the tinted band"
  tab.click("Show where only this fails")
  expect text(tab, "#checks .broken") == "View crosses the tinted band"
}

test "each reason counts only the positions that the ones above it left" with test_tabs {
  // The blade is off the glass. Of the 293 columns and 101 rows, the mirror takes 65 columns in 37
  // rows. The band takes the top 22 rows, less the mirror's columns in 20 of them.
  van = Van {
    ..upright_van,
    glass: Glass { ..upright_van.glass, height: 600 },
    wipers: [Wiper { ..upright_van.wipers[0], drop: 400, reach: 200 }],
  }

  expect text(open_van(van), ".reasons span")
    == "Rules out 2,405. | Rules out 5,146 more. | Rules out the last 22,042."

  bare = Van {
    ..van,
    glass: Glass { ..van.glass, tint: 0 },
    mirror: Mirror { ..van.mirror, is_fitted: false },
  }

  expect text(open_van(bare), ".reasons span") == "Rules out all 29,593."
}
