import test_tabs { css }
import ../helpers { open_fleet, open_van, outline, text }
import ../rules/fixtures { upright_van }
import ../rules/van { Driver, Mirror, Van }

with test_tabs

test "the drawing shows the band, each protected view and the camera's view" {
  tab = open_fleet()
  expect outline(tab, "#windshield .tint") == "-800,0 800,0 800,150 -800,150"
  expect outline(tab, "#windshield .driver-0 .protected")
    == "-1000,594.2 200,594.2 200,860.8 -1000,860.8"
  expect outline(tab, "#windshield .driver-1 .protected")
    == "-1400,323.7 600,323.7 600,767.9 -1400,767.9"
  expect outline(tab, "#windshield .view") == "-195,162.7 -155,162.7 -155,181.5 -195,181.5"
}

test "the drawing shades what's protected for the drivers in between" {
  // The outline goes round both of the views in the test above.
  tab = open_fleet()
  expect outline(tab, "#windshield .between polygon")
    == "-1400,323.7 600,323.7 600,767.9 200,860.8 -1000,860.8 -1400,767.9"
  expect text(tab, ".windshield figcaption").contains("drivers in between")

  (short, tall) = (upright_van.drivers[0], upright_van.drivers[1])
  three = open_van(Van { ..upright_van, drivers: [short, tall, Driver { ..tall, across: 400 }] })
  expect three.count(css("#windshield .between polygon")) == 3

  slip = open_van(Van { ..upright_van, drivers: [short, Driver { ..tall, height: 1300 }] })
  expect slip.count(css("#windshield .between polygon")) == 0
  expect not text(slip, ".windshield figcaption").contains("drivers in between")
}

test "a shadow falls away from the driver's eyes" {
  // The back of the body is 960 mm from the tall driver, so it looks a 24th larger on the glass.
  shadow = outline(open_fleet(), "#windshield .driver-1 .shadow")
  expect shadow == "-225,140 -217.7,125 -113.5,125 -113.5,187.5 -125,200 -225,200"
}

test "the workable area is shaded, for the model that's open" {
  // In the first row under the band, the blade allows 284 mm to each side, and the mirror bars 160.
  tab = open_fleet()
  shading = tab.attribute(css("path.workable"), "d") else ""
  expect shading.starts_with("M-282.5,157.5h120v5h-120zM162.5,157.5h120v5h-120z")
  tab.type("Van model", "Dark")
  expect tab.attribute(css("path.workable"), "d") == ""
}

test "a mirror that's off center is drawn on its own side" {
  mirror = Mirror { across: 300, down: 200, width: 200, height: 40 }
  tab = open_van(Van { ..upright_van, mirror })
  drawn = ["x", "y", "width", "height"].map(name => tab.attribute(css("rect.mirror"), name) else "")
  expect drawn == ["200", "180", "200", "40"]
}
