import test_tabs { BrowserTab, css, open_tab }
import ../helpers { drawing, fleet_of, open_fleet, outline, test_fleet, text, walk }
import ../rules/areas { AreaKind }
import ../rules/fixtures { area, plain_kit, upright_van }
import ../rules/geometry { Point }
import ../rules/kit { Camera, Kit }
import ../rules/van { Driver, Van }
import ../rules/wipers { Wiper }

with test_tabs

test "each driver is told what the camera hides from them" {
  // For the tall driver, that's from 175 / 1000 to 275 / 960 across, and 300 / 1000 to 360 / 960
  // up.
  tab = open_fleet(test_fleet())
  expect text(tab, ".outlooks figcaption span")
    == "Loses 16–26° right, 40–45° up. | Loses 10–16° right, 17–21° up."
  expect (outline(tab, ".outlooks .driver-1 .body") else "").starts_with("9.9,-19.5 ")
  walk(tab, down: 450)
  walk(tab, right: -200)
  expect text(tab, ".outlooks .driver-1 span") == "Loses 1° left to 4° right, 5–9° down."
  expect text(tab, ".outlooks .failing b") == "Short | Tall"
}

test "the band comes into the camera's picture as the camera goes up" {
  tab = open_fleet(test_fleet())
  expect outline(tab, "#lens-outlook .required") == "-100,-36.4 100,-36.4 100,57.7 -100,57.7"
  expect (outline(tab, "#lens-outlook .tint") else "").ends_with(",-100")
  expect text(tab, ".outlooks .failing b") == ""
  walk(tab, down: -15)
  expect (outline(tab, "#lens-outlook .tint") else "").ends_with(",-25")
  expect text(tab, ".outlooks .failing b") == "The camera"
}

test "a parked wiper shows in the camera's picture, and fails it" {
  // This wiper stands at x = 300, from the bottom edge up to y = 100.
  mast = Wiper { ..upright_van.wipers[0], across: 300, rest_angle: 90 }
  van = Van { ..upright_van, wipers: [mast, upright_van.wipers[0]] }
  tab = open_fleet(fleet_of(van, plain_kit, choice: Point { x: 260, y: 200 }))

  expect text(tab, ".outlooks .failing b") == ""
  walk(tab, right: 30)
  expect outline(tab, "#lens-outlook .mirror + .arm") == "50,4000 50,-500"
  expect text(tab, ".outlooks .failing b") == "The camera"
}

test "a fitting or a sticker shows in every picture, and fails the camera's if it's in the frame" {
  kind = each(AreaKind.fitting, :sticker, :no_mount)
  van = Van { ..upright_van, areas: [area("Tag", kind, (400, 200), (40, 20))] }
  tab = open_fleet(fleet_of(van, plain_kit, choice: Point { x: 300, y: 200 }))
  is_seen = kind != :no_mount
  expect tab.count(css(".outlooks .area.{kind.name}")) == if is_seen { 3 } else { 0 }

  // The body is against the area here, but the view is 10 mm short of it.
  walk(tab, right: 50)
  expect text(tab, "#checks .broken") == "Tag: in the way"
    and text(tab, ".outlooks .failing b") == ""
  walk(tab, right: 10)
  expect text(tab, ".outlooks .failing b") == if is_seen { "The camera" } else { "" }
  if is_seen {
    expect outline(tab, "#lens-outlook .area") == "100,-50 300,-50 300,50 100,50"

    // The near corner is 780 mm across, 310 mm up and 1,000 mm ahead.
    expect (outline(tab, ".outlooks .driver-1 .area") else "").starts_with("38,-13.7 ")
  }
}

// Each range takes one line, and none of it is cut off by its card.
fn expect_whole_ranges(tab: BrowserTab, count: Int) {
  line = tab.bounding_box(css("#lens-outlook b")).height
  (ranges, cards) = (tab.bounding_boxes(css(".range")), tab.bounding_boxes(css(".outlooks figure")))
  expect ranges.size == count
  for i, range in ranges {
    card = cards[1 + i / 2]
    expect range.height <= line and range.x + range.width < card.x + card.width
  }
}

test "a caption doesn't break a line inside a range" {
  tab = open_tab("/")
  tab.resize(1280, 800)
  expect_whole_ranges(tab, 6)
}

test "the longest ranges stay whole at every width of window" {
  // From just behind the body, the camera hides wide angles on both sides of straight ahead.
  near = Driver { name: "Ada", across: 0, height: 500, setback: 200 }
  van = Van { ..upright_van, drivers: [near, near, near, Driver { ..near, across: 300 }] }
  kit = Kit {
    ..plain_kit,
    camera: Camera { ..plain_kit.camera, width: 160, height: 120, depth: 150 },
  }

  tab = open_fleet(fleet_of(van, kit))
  tab.click(drawing)
  expect text(tab, ".outlooks .driver-0 span").starts_with("Loses 58° left to 58° right, ")
  for width in 320..=1600 by 20 {
    tab.resize(width, 800)
    expect_whole_ranges(tab, 8)
  }
}
