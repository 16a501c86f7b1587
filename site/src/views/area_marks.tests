import random
import test_tabs { BrowserTab, css }
import ../drawing/fonts
import ../drawing/legibility { Drawn, crowded_areas, misreadings }
import ../helpers { fleet_of, open_fleet, text }
import ../rules/fixtures { area }
import ../rules/geometry { Rect }
import ../rules/samples { panel_van, sample_kit }
import ../rules/van { Van }

with test_tabs

const neighbors: List<Area> = [
  area("Inspection sticker", :sticker, (-680, 900), (100, 80)),
  area("Registration", :sticker, (-560, 900), (100, 80)),
  area("Driver's side", :no_mount, (-450, 500), (600, 1000)),
]

// Measures every text in a drawing, as the browser has laid it out.
fn expect_apart(tab: BrowserTab, drawing: Str, count: Int) {
  (whole, boxes) = (tab.bounding_box(css(drawing)), tab.bounding_boxes(css("{drawing} text")))
  expect boxes.size == count
  for i, a in boxes {
    expect whole.x <= a.x and a.x + a.width <= whole.x + whole.width
    expect whole.y <= a.y and a.y + a.height <= whole.y + whole.height
    for b in boxes[..i] {
      expect a.x + a.width <= b.x
        or b.x + b.width <= a.x
        or a.y + a.height <= b.y
        or b.y + b.height <= a.y
    }
  }
}

// Each label's middle is on its own area.
fn expect_on_their_areas(tab: BrowserTab, drawing: Str) {
  shapes_drawn = tab.bounding_boxes(css("{drawing} .area"))
  for i, name in tab.bounding_boxes(css("{drawing} .area-name")) {
    own = shapes_drawn[i]
    expect own.x < name.x + name.width / 2.0 < own.x + own.width
    expect own.y < name.y + name.height / 2.0 < own.y + own.height
  }
}

test "neighbors are numbered and have a key, and no name covers a driver's" {
  tab = open_fleet(fleet_of(Van { ..panel_van, areas: neighbors }, sample_kit))
  expect text(tab, "#windshield .area-name") == "1 | 2 | 3"
  expect text(tab, ".area-key li") == "1 Inspection sticker | 2 Registration | 3 Driver's side"
  expect_apart(tab, "#windshield", 6)
  expect_on_their_areas(tab, "#windshield")

  // A sheet has no drivers' names, so the zone's own has room.
  tab.click("Open the template")
  if each(false, true) { tab.click("Inches") }
  tab.set_printing(true)
  expect text(tab, ".overview .area-name") == "1 | 2 | Driver's side"
  expect text(tab, ".area-key li") == "1 Inspection sticker | 2 Registration"
  expect_apart(tab, ".overview", 4)
  expect_on_their_areas(tab, ".overview")
}

test "a drawing with no numbers has no key" {
  tab = open_fleet(fleet_of(Van { ..panel_van, areas: [neighbors[1]] }, sample_kit))
  expect text(tab, ".area-name") == "Registration" and tab.count(css(".area-key")) == 0
  tab.click("Open the template")
  expect text(tab, ".area-name") == "Registration" and tab.count(css(".area-key")) == 0
}

test "12 areas in a heap on a driver's name each get a number, and a line to it" {
  heap = List.filled_by(12, i => area("{"W".repeat(60)} {i}", :sticker, (-420 + i, 500), (30, 30)))
  tab = open_fleet(fleet_of(Van { ..panel_van, areas: heap }, sample_kit))
  tab.resize(390, 800)
  for (drawing, texts) in [("#windshield", 15), (".overview", 13)] {
    if drawing == ".overview" { tab.click("Open the template") }
    expect_apart(tab, drawing, texts)
    expect tab.count(css(".leader")) == 12 and tab.count(css(".area-key li")) == 12
    expect not tab.overflows_horizontally(css("html"))
  }
}

const rain_sensor = area("Rain sensor", :fitting, (0, 45), (80, 50))

fn expect_off_the_mirror(tab: BrowserTab, drawing: Str) {
  label = tab.bounding_box(css("{drawing} .area-name"))
  mirror = tab.bounding_box(css("{drawing} .mirror"))
  expect label.y + label.height <= mirror.y
    or label.x + label.width <= mirror.x
    or mirror.x + mirror.width <= label.x
}

test "a sensor's name isn't written on the mirror below it" {
  set_time_limit(120s)
  tab = open_fleet(fleet_of(Van { ..panel_van, areas: [rain_sensor] }, sample_kit))
  expect_off_the_mirror(tab, "#windshield")
  expect text(tab, ".area-key li") == "1 Rain sensor"
  expect text(tab, "#template-position") == "200 mm down, on the centerline"
  expect tab.is_visible("Needs 2.9 m of cable")

  tab.click("Open the template")
  for _ in 0..2 {
    expect_off_the_mirror(tab, ".overview")
    expect text(tab, ".area-key li") == "1 Rain sensor" and tab.count(css(".leader")) == 1

    // The cable goes up on the sensor's left, so the number is on its right.
    expect tab.attribute(css(".leader"), "d") == "M106,45L0,45"
    tab.click("Inches")
  }
}

fn numbers_in(tab: BrowserTab, selector: Str, attribute: Str) -> List<Int> {
  written = tab.attribute(css(selector), attribute) else panic("it has no such attribute")
  written
    .replace("M", " ")
    .replace("L", " ")
    .replace(",", " ")
    .words()
    .list()
    .filter_map(word => word.to_int())
}

// Where the browser has put each of these, in the drawing's own millimeters.
fn boxes_in(tab: BrowserTab, drawing: Str, selector: Str) -> List<Rect> {
  [left, top, width, _] =
    numbers_in(tab, drawing, "viewBox") else panic("a viewBox has four numbers")
  whole = tab.bounding_box(css(drawing))
  tab.bounding_boxes(css("{drawing} {selector}")).map(box => {
    [x, y, across, down] = [box.x - whole.x, box.y - whole.y, box.width, box.height].map(
      pixels => (pixels * F64(width) / whole.width).round().to_int_clamped()
    ) else panic("there are four")
    Rect { left: left + x, right: left + x + across, top: top + y, bottom: top + y + down }
  })
}

fn misreadings_in(tab: BrowserTab, drawing: Str, areas: [Area], font_size: Int) -> List<Text> {
  var labels = boxes_in(tab, drawing, ".area-name").map(box => Drawn { box, tip: none })
  expect labels.size == areas.size
  for n in 1..=tab.count(css("{drawing} .leader")) {
    [x, y, tip_x, tip_y] = numbers_in(tab, "{drawing} > :nth-child({n} of .leader)", "d")
      else panic("a line has two ends")
    for edit label in labels {
      if label.box.touches(Rect.around(Point { x, y }, 0, 0)) {
        label.tip = Point { x: tip_x, y: tip_y }
      }
    }
  }

  unlabeled = boxes_in(tab, drawing, ":is(.mirror, .body)")
  misreadings(areas, unlabeled, labels, font_size)
}

// One of these lies in another, or by the mirror or the camera.
const awkward: List<List<Area>> = [
  [rain_sensor],
  [area("In the mirror", :fitting, (0, 110), (60, 40))],
  [area("By the camera", :sticker, (95, 150), (20, 20))],
  [
    area("Top strip", :no_mount, (0, 150), (1400, 300)),
    area("Housing", :fitting, (0, 150), (320, 300)),
  ],
  [
    area("Holder", :fitting, (400, 850), (400, 200)),
    area("Permit", :sticker, (400, 850), (300, 150)),
  ],
]

test "on the windshield and the sheet, each label is plainly its area's, or has a line to it" {
  set_time_limit(120s)
  round = each(0..10)
  var rng = random.new(round)
  areas = awkward.get(round) else crowded_areas(edit rng, round - 2)
  tab = open_fleet(fleet_of(Van { ..panel_van, areas }, sample_kit))
  expect misreadings_in(tab, "#windshield", areas, fonts.windshield_area) == []
  tab.click("Open the template")
  expect misreadings_in(tab, ".overview", areas, fonts.sheet_area) == []
}
