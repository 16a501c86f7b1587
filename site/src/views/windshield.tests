import test_tabs { css }
import ../helpers { fleet_of, open_fleet, outline, test_fleet, text, walk }
import ../rules/fixtures { area, plain_kit, upright_van }
import ../rules/van { Driver, Mirror, Van }

with test_tabs

test "the drawing shows the band, each protected view and the camera's view" {
  tab = open_fleet(test_fleet())
  expect outline(tab, "#windshield .tint") == "-800,0 800,0 800,150 -800,150"
  expect outline(tab, "#windshield .driver-0 .protected")
    == "-1000,594.2 200,594.2 200,860.8 -1000,860.8"
  expect outline(tab, "#windshield .driver-1 .protected")
    == "-1400,323.7 600,323.7 600,767.9 -1400,767.9"
  expect outline(tab, "#windshield .view") == "-195,162.7 -155,162.7 -155,181.5 -195,181.5"
}

test "the drawing shades what's protected for the drivers in between" {
  // The outline goes round both of the views in the test above.
  tab = open_fleet(test_fleet())
  expect outline(tab, "#windshield .between polygon")
    == "-1400,323.7 600,323.7 600,767.9 200,860.8 -1000,860.8 -1400,767.9"
  expect text(tab, ".windshield figcaption").contains("drivers in between")

  (short, tall) = (upright_van.drivers[0], upright_van.drivers[1])
  with_three = Van { ..upright_van, drivers: [short, tall, Driver { ..tall, across: 400 }] }
  three = open_fleet(fleet_of(with_three, plain_kit))
  expect three.count(css("#windshield .between polygon")) == 3

  with_slip = Van { ..upright_van, drivers: [short, Driver { ..tall, height: 1300 }] }
  slip = open_fleet(fleet_of(with_slip, plain_kit))
  expect slip.count(css("#windshield .between polygon")) == 0
  expect not text(slip, ".windshield figcaption").contains("drivers in between")
}

test "a shadow falls away from the driver's eyes" {
  // The back of the body is 960 mm from the tall driver, so it looks a 24th larger on the glass.
  shadow = outline(open_fleet(test_fleet()), "#windshield .driver-1 .shadow")
  expect shadow == "-225,140 -217.7,125 -113.5,125 -113.5,187.5 -125,200 -225,200"
}

test "the workable area is shaded, for the model that's open" {
  // In the first row under the band, the blade allows 284 mm to each side, and the mirror bars 160.
  tab = open_fleet(test_fleet())
  shading = tab.attribute(css("path.workable"), "d") else ""
  expect shading.starts_with("M-282.5,157.5h120v5h-120zM162.5,157.5h120v5h-120z")
  tab.type("Van model", "Dark")
  expect tab.attribute(css("path.workable"), "d") == ""
}

test "a mirror that's off center is drawn on its own side" {
  mirror = Mirror { across: 300, down: 200, width: 200, height: 40 }
  tab = open_fleet(fleet_of(Van { ..upright_van, mirror }, plain_kit))
  drawn = ["x", "y", "width", "height"].map(name => tab.attribute(css("rect.mirror"), name) else "")
  expect drawn == ["200", "180", "200", "40"]
}

test "each area is drawn with its name and its kind, and one that fails is marked" {
  areas = [
    area("Toll tag", :fitting, (-300, 170), (90, 30)),
    area("Inspection", :sticker, (600, 900), (80, 60)),
    area("Law", :no_mount, (400, 100), (200, 200)),
  ]
  tab = open_fleet(fleet_of(Van { ..upright_van, areas }, plain_kit))

  expect text(tab, "#windshield .area-name") == "Toll tag | Inspection | Law"
  expect outline(tab, "#windshield .fitting") == "-345,155 -255,155 -255,185 -345,185"
  expect outline(tab, "#windshield .sticker") == "560,870 640,870 640,930 560,930"
  expect outline(tab, "#windshield .no_mount") == "300,0 500,0 500,200 300,200"
  expect text(tab, ".windshield figcaption").ends_with("Fitting Sticker No-mount zone")
  expect tab.count(css("#windshield .area.failing")) == 0

  walk(tab, right: -50)
  expect tab.count(css("#windshield .area.failing")) == 1
  expect tab.count(css("#windshield .fitting.failing")) == 1
  expect text(tab, "#windshield .area-name.failing") == "Toll tag"
}

test "an area that's off the glass is still in the drawing, with all of its name" {
  areas = [area("A sticker that fell off", :sticker, (each(-1300, 1300), 1400), (10, 10))]
  tab = open_fleet(fleet_of(Van { ..upright_van, areas }, plain_kit))

  (whole, name) = (tab.bounding_box(helpers.drawing), tab.bounding_box(css(".area-name")))
  expect whole.x < name.x and name.x + name.width < whole.x + whole.width
  expect name.y + name.height < whole.y + whole.height
}
