import random
import ../rules/fixtures { area }
import ../rules/random_vans { random_areas, random_van }
import ./legibility { Drawn, crowded_areas, misreadings }

const bare = Canvas {
  frame: Rect { left: -900, right: 900, top: -50, bottom: 1050 },
  font_size: fonts.windshield_area,
  taken: [],
  unlabeled: [],
}

// Each label's text and place, and the end of its line if it has one.
fn shown(areas: [Area], canvas: Canvas = bare) -> List<Text> {
  lay_out(areas, canvas).map(label => {
    line = label.tip.map(tip => " → {tip.x},{tip.y}") else ""
    "{label.text} {label.at().x},{label.at().y}{line}"
  })
}

const inspection = area("Inspection sticker", :sticker, (-560, 900), (100, 80))
const zone = area("Driver's side", :no_mount, (-450, 500), (600, 1000))

test "a name with room is on a large area, or under a small one, and runs inward from a side" {
  edge = area("Toll tag", :fitting, (850, 100), (90, 30))
  expect shown([inspection, zone, edge])
    == ["Inspection sticker -560,966", "Driver's side -450,500", "Toll tag 850,141"]
  expect lay_out([edge], bare)[0].anchor == :end and shown([]) == []
}

test "names that would meet become numbers, and the others stay" {
  neighbor = area("Registration", :sticker, (-440, 900), (100, 80))
  expect shown([inspection, zone, neighbor])
    == ["1 -560,900", "Driver's side -450,500", "3 -440,900"]
}

test "a name that would be on another area, or cut off, becomes a number" {
  above = area("Permit", :sticker, (-560, 810), (100, 80))
  expect shown([above, inspection]) == ["1 -560,810", "Inspection sticker -560,966"]
  expect shown([Area { ..zone, name: "W".repeat(40) }]) == ["1 -450,500"]
}

test "a number moves off a driver's name, and off an area that it would hide" {
  driver = text_box("Short driver", Point { x: -420, y: 505 }, fonts.windshield_driver)
  expect shown([zone], canvas: Canvas { ..bare, taken: [driver] }) == ["1 -450,469"]
  dots = [-10, 10].map(x => area("Dot {x}", :fitting, (x, 300), (10, 10)))
  expect shown(dots) == ["1 -10,238 → -10,300", "2 72,300 → 10,300"]
}

test "a number goes as far as it has to for a free place" {
  wall = Rect { left: -900, right: 900, top: -50, bottom: 1000 }
  expect shown([zone], canvas: Canvas { ..bare, taken: [wall] }) == ["1 -450,1027 → -450,500"]
}

test "on glass of every size, 12 areas' labels are apart, in the frame, and tied to their areas" {
  set_time_limit(120s)
  var rng = random.new(1), numbers = 0
  font_size = each(fonts.windshield_area, fonts.sheet_area)
  for round in 0..300 {
    glass = random_van(edit rng).glass
    (half, height) = if round % 4 == 0 {
      (300, 300)
    } else {
      (glass.widest() / 2, Int(glass.height))
    }

    var areas = random_areas(edit rng, glass, 12)
    for edit it in areas {
      // Every third round, they're all in a heap.
      (x, y) = if round % 3 == 0 { (20, 20) } else { (half, height) }
      it = Area { ..it, across: rng.between(-x, x), down: rng.between(0, y) }
      it.name = "n".repeat(rng.between(1, 24))
    }

    frame = Rect { left: -half - 30, right: half + 30, top: -50, bottom: height + 40 }
    taken = [1, 2, 3].map(
      i => text_box(
        "Average driver",
        Point { x: -half / 2, y: i * height / 5 },
        fonts.windshield_driver,
      )
    )
    labels = lay_out(areas, Canvas { frame, font_size, taken, unlabeled: [] })
    expect labels.size == 12
    for i, label in labels {
      expect frame.encloses(label.box)
      expect (taken + labels[..i].map(it => it.box)).all(other => not other.touches(label.box))
      expect label.text == if label.is_number { "{i + 1}" } else { "{areas[i].name}" }
      if label.is_number {
        expect label.tip is not none or areas[i].rect().encloses(label.box)
        numbers += 1
      }
    }
  }

  expect 300 < numbers < 3300
}

test "however areas crowd the mirror, the camera and each other, no label can be misread" {
  set_time_limit(120s)
  var rng = random.new(1), lines = 0, total = 0
  font_size = each(fonts.windshield_area, fonts.sheet_area)
  for round in 0..600 {
    areas = crowded_areas(edit rng, 1 + round % 12)
    unlabeled: List<Rect> = [
      Rect.around(Point { x: 0, y: 110 }, rng.between(20, 800), rng.between(20, 200)),
      Rect.around(Point { x: rng.between(-300, 300), y: rng.between(60, 400) }, 110, 64),
    ]

    labels = lay_out(areas, Canvas { ..bare, font_size, unlabeled })
    drawn = labels.map(label => Drawn { box: label.box, tip: label.tip })
    expect misreadings(areas, unlabeled, drawn, font_size) == []
    lines += labels.count(label => label.tip is not none)
    total += labels.size
  }

  // It wouldn't do to give every label a line.
  expect total / 10 < lines < total * 9 / 10
}
