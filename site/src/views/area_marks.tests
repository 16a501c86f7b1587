import random
import test_tabs { BrowserTab, css }
import ../drawing/fonts
import ../drawing/legibility { Drawn, crowded_areas, misreadings }
import ../helpers { fleet_of, open_fleet, text }
import ../rules/fixtures { area }
import ../rules/geometry { Rect }
import ../rules/samples { panel_van, sample_kit }
import ../rules/van { Van }

with test_tabs

// Besides the areas' labels, the Panel van's windshield has three drivers' names, and its sheet has
// the distance down.
table Drawing | selector: Str | font_size: Int        | other_texts: Int {
  windshield  | "#windshield" | fonts.windshield_area | 3
  sheet       | ".overview"   | fonts.sheet_area      | 1
}

fn numbers_in(tab: BrowserTab, selector: Str, attribute: Str) -> List<Int> {
  written = tab.attribute(css(selector), attribute) else panic("it has no such attribute")
  written
    .replace("M", " ")
    .replace("L", " ")
    .replace(",", " ")
    .words()
    .list()
    .filter_map(word => word.to_int())
}

fn frame_of(tab: BrowserTab, drawing: Drawing) -> Rect {
  [left, top, width, height] =
    numbers_in(tab, drawing.selector, "viewBox") else panic("a viewBox has four numbers")
  Rect { left, right: left + width, top, bottom: top + height }
}

// Where the browser has put each of these, in the drawing's own millimeters.
fn boxes_in(tab: BrowserTab, drawing: Drawing, selector: Str) -> List<Rect> {
  (frame, whole) = (frame_of(tab, drawing), tab.bounding_box(css(drawing.selector)))
  tab.bounding_boxes(css("{drawing.selector} {selector}")).map(box => {
    (x, y) = (box.x - whole.x, box.y - whole.y)
    edges = [x, x + box.width, y, y + box.height].map(
      pixels => (pixels * F64(frame.width()) / whole.width).round().to_int_clamped()
    )
    Rect { left: edges[0], right: edges[1], top: edges[2], bottom: edges[3] }.moved(Point {
      x: frame.left,
      y: frame.top,
    })
  })
}

fn labels_in(tab: BrowserTab, drawing: Drawing) -> List<Drawn> {
  var labels = boxes_in(tab, drawing, ".area-name").map(box => Drawn { box, tip: none })
  for n in 1..=tab.count(css("{drawing.selector} .leader")) {
    [x, y, tip_x, tip_y] = numbers_in(tab, "{drawing.selector} > :nth-child({n} of .leader)", "d")
      else panic("a line has two ends")
    for edit label in labels {
      if label.box.touches(Rect.around(Point { x, y }, 0, 0)) {
        label.tip = Point { x: tip_x, y: tip_y }
      }
    }
  }

  labels
}

// No text is cut off or touches another, and no label can be misread. Returns the labels.
fn expect_legible(tab: BrowserTab, drawing: Drawing, areas: [Area]) -> List<Drawn> {
  (frame, texts) = (frame_of(tab, drawing), boxes_in(tab, drawing, "text"))
  labels = labels_in(tab, drawing)
  expect labels.size == areas.size and texts.size == areas.size + drawing.other_texts
  for i, box in texts {
    expect frame.encloses(box.grown(1)) and not texts[..i].any(other => other.touches(box))
  }

  unlabeled = boxes_in(tab, drawing, ":is(.mirror, .body)")
  expect misreadings(areas, unlabeled, labels, drawing.font_size) == []
  labels
}

const neighbors: List<Area> = [
  area("Inspection sticker", :sticker, (-680, 900), (100, 80)),
  area("Registration", :sticker, (-560, 900), (100, 80)),
  area("Driver's side", :no_mount, (-450, 500), (600, 1000)),
]

test "neighbors are numbered and have a key, and no name covers a driver's" {
  tab = open_fleet(fleet_of(Van { ..panel_van, areas: neighbors }, sample_kit))
  expect text(tab, "#windshield .area-name") == "1 | 2 | 3"
  expect text(tab, ".area-key li") == "1 Inspection sticker | 2 Registration | 3 Driver's side"
  on_screen = expect_legible(tab, :windshield, neighbors)

  // A sheet has no drivers' names, so the zone's own has room.
  tab.click("Open the template")
  if each(false, true) { tab.click("Inches") }
  tab.set_printing(true)
  expect text(tab, ".overview .area-name") == "1 | 2 | Driver's side"
  expect text(tab, ".area-key li") == "1 Inspection sticker | 2 Registration"
  on_paper = expect_legible(tab, :sheet, neighbors)

  for labels in [on_screen, on_paper] {
    for i, label in labels {
      (own, box) = (neighbors[i].rect(), label.box)
      expect own.left < (box.left + box.right) / 2 < own.right
      expect own.top < (box.top + box.bottom) / 2 < own.bottom
    }
  }
}

test "a drawing with no numbers has no key" {
  tab = open_fleet(fleet_of(Van { ..panel_van, areas: [neighbors[1]] }, sample_kit))
  expect text(tab, ".area-name") == "Registration" and tab.count(css(".area-key")) == 0
  tab.click("Open the template")
  expect text(tab, ".area-name") == "Registration" and tab.count(css(".area-key")) == 0
}

test "12 areas in a heap on a driver's name each get a number, and a line to it" {
  heap = List.filled_by(12, i => area("{"W".repeat(60)} {i}", :sticker, (-420 + i, 500), (30, 30)))
  tab = open_fleet(fleet_of(Van { ..panel_van, areas: heap }, sample_kit))
  tab.resize(390, 800)
  for drawing in Drawing.all {
    if drawing == :sheet { tab.click("Open the template") }
    _ = expect_legible(tab, drawing, heap)
    expect tab.count(css(".leader")) == 12 and tab.count(css(".area-key li")) == 12
    expect not tab.overflows_horizontally(css("html"))
  }
}

const rain_sensor = area("Rain sensor", :fitting, (0, 45), (80, 50))

test "a sensor's name isn't written on the mirror below it" {
  set_time_limit(120s)
  tab = open_fleet(fleet_of(Van { ..panel_van, areas: [rain_sensor] }, sample_kit))
  on_screen = expect_legible(tab, :windshield, [rain_sensor])[0]
  expect on_screen.box.bottom < boxes_in(tab, :windshield, ".mirror")[0].top
  expect text(tab, ".area-key li") == "1 Rain sensor"
  expect text(tab, "#template-position") == "200 mm down, on the centerline"
  expect tab.is_visible("Needs 2.9 m of cable")

  tab.click("Open the template")
  for _ in 0..2 {
    on_paper = expect_legible(tab, :sheet, [rain_sensor])[0]
    expect on_paper.box.bottom < boxes_in(tab, :sheet, ".mirror")[0].top
    expect text(tab, ".area-key li") == "1 Rain sensor" and tab.count(css(".leader")) == 1

    // The cable goes up on the sensor's left, so the number is on its right.
    expect tab.attribute(css(".leader"), "d") == "M106,45L0,45"
    tab.click("Inches")
  }
}

// One of these lies in another, or by the mirror or the camera.
const awkward: List<List<Area>> = [
  [rain_sensor],
  [area("In the mirror", :fitting, (0, 110), (60, 40))],
  [area("By the camera", :sticker, (95, 150), (20, 20))],
  [
    area("Top strip", :no_mount, (0, 150), (1400, 300)),
    area("Housing", :fitting, (0, 150), (320, 300)),
  ],
  [
    area("Holder", :fitting, (400, 850), (400, 200)),
    area("Permit", :sticker, (400, 850), (300, 150)),
  ],
]

test "on the windshield and the sheet, each label is plainly its area's, or has a line to it" {
  set_time_limit(120s)
  round = each(0..10)
  var rng = random.new(round)
  areas = awkward.get(round) else crowded_areas(edit rng, round - 2)
  tab = open_fleet(fleet_of(Van { ..panel_van, areas }, sample_kit))
  _ = expect_legible(tab, :windshield, areas)
  tab.click("Open the template")
  _ = expect_legible(tab, :sheet, areas)
}
