import test_tabs { BrowserTab, css }
import ../helpers { open_panel_van, text }
import ../rules/fixtures { area }

with test_tabs

const neighbors: List<Area> = [
  area("Inspection sticker", :sticker, (-680, 900), (100, 80)),
  area("Registration", :sticker, (-560, 900), (100, 80)),
  area("Driver's side", :no_mount, (-450, 500), (600, 1000)),
]

// Measures every text in a drawing, as the browser has laid it out.
fn expect_apart(tab: BrowserTab, drawing: Str, count: Int) {
  (whole, boxes) = (tab.bounding_box(css(drawing)), tab.bounding_boxes(css("{drawing} text")))
  expect boxes.size == count
  for i, a in boxes {
    expect whole.x <= a.x and a.x + a.width <= whole.x + whole.width
    expect whole.y <= a.y and a.y + a.height <= whole.y + whole.height
    for b in boxes[..i] {
      expect a.x + a.width <= b.x
        or b.x + b.width <= a.x
        or a.y + a.height <= b.y
        or b.y + b.height <= a.y
    }
  }
}

// Each label's middle is on its own area.
fn expect_on_their_areas(tab: BrowserTab, drawing: Str) {
  shapes_drawn = tab.bounding_boxes(css("{drawing} .area"))
  for i, name in tab.bounding_boxes(css("{drawing} .area-name")) {
    own = shapes_drawn[i]
    expect own.x < name.x + name.width / 2.0 < own.x + own.width
    expect own.y < name.y + name.height / 2.0 < own.y + own.height
  }
}

test "neighbors are numbered and have a key, and no name covers a driver's" {
  tab = open_panel_van(neighbors)
  expect text(tab, "#windshield .area-name") == "1 | 2 | 3"
  expect text(tab, ".area-key li") == "1 Inspection sticker | 2 Registration | 3 Driver's side"
  expect_apart(tab, "#windshield", 6)
  expect_on_their_areas(tab, "#windshield")

  // A sheet has no drivers' names, so the zone's own has room.
  tab.click("Open the template")
  if each(false, true) { tab.click("Inches") }
  tab.set_printing(true)
  expect text(tab, ".overview .area-name") == "1 | 2 | Driver's side"
  expect text(tab, ".area-key li") == "1 Inspection sticker | 2 Registration"
  expect_apart(tab, ".overview", 4)
  expect_on_their_areas(tab, ".overview")
}

test "a drawing with no numbers has no key" {
  tab = open_panel_van([neighbors[1]])
  expect text(tab, ".area-name") == "Registration" and tab.count(css(".area-key")) == 0
  tab.click("Open the template")
  expect text(tab, ".area-name") == "Registration" and tab.count(css(".area-key")) == 0
}

test "12 areas in a heap on a driver's name each get a number, and a line to it" {
  heap = List.filled_by(12, i => area("{"W".repeat(60)} {i}", :sticker, (-420 + i, 500), (30, 30)))
  tab = open_panel_van(heap)
  tab.resize(390, 800)
  for (drawing, texts) in [("#windshield", 15), (".overview", 13)] {
    if drawing == ".overview" { tab.click("Open the template") }
    expect_apart(tab, drawing, texts)
    expect tab.count(css(".leader")) == 12 and tab.count(css(".area-key li")) == 12
    expect not tab.overflows_horizontally(css("html"))
  }
}

const rain_sensor = area("Rain sensor", :fitting, (0, 45), (80, 50))

fn expect_off_the_mirror(tab: BrowserTab, drawing: Str) {
  label = tab.bounding_box(css("{drawing} .area-name"))
  mirror = tab.bounding_box(css("{drawing} .mirror"))
  expect label.y + label.height <= mirror.y
    or label.x + label.width <= mirror.x
    or mirror.x + mirror.width <= label.x
}

test "a sensor's name isn't written on the mirror below it" {
  set_time_limit(120s)
  tab = open_panel_van([rain_sensor])
  expect_off_the_mirror(tab, "#windshield")
  expect text(tab, ".area-key li") == "1 Rain sensor"
  expect text(tab, "#template-position") == "200 mm down, on the centerline"
  expect tab.is_visible("Needs 2.9 m of cable")

  tab.click("Open the template")
  for _ in 0..2 {
    expect_off_the_mirror(tab, ".overview")
    expect text(tab, ".area-key li") == "1 Rain sensor" and tab.count(css(".leader")) == 1
    tab.click("Inches")
  }
}
