import random
import test_tabs { css, open_tab }
import ./helpers {
  Pointer, enter, fill, go_to, open_section, open_window, random_wide_name, random_window_width,
  text,
}

with test_tabs

test "a first visit opens a sample whose camera passes" {
  tab = open_tab("/")
  expect tab.value("Model name") == "Panel van" and tab.is_visible("This position passes")
}

test "two samples have a template, and the third has reasons" {
  tab = open_tab("/")
  go_to(tab, "Fleet")
  expect tab.texts(css(".summary"))[..2]
    == ["200 mm down, on the centerline", "115 mm down, 190 mm left of center"]
  expect text(tab, ".cable") == "2.9 m | 2.6 m | –"
}

test "the worked example in README.md runs as it's shown" {
  set_time_limit(120s)
  tab = open_tab("/")
  expect text(tab, ".status-panel p") == "200 mm down, on the centerline | Needs 2.9 m of cable"

  open_section(tab, "Keep-out areas")
  tab.click("Add an area")
  enter(tab, "Area name", "Sensor housing")
  expect tab.value("Kind") == "fitting"
  fill(tab, [("Area across", 0), ("Area down", 120), ("Area width", 240), ("Area height", 240)])
  expect text(tab, ".status-panel p") == "110 mm down, 200 mm left of center | Needs 2.6 m of cable"

  tab.click(css("#windshield .lens"))
  tab.press("shift+down")
  expect text(tab, ".verdict header") == "This position passes 160 mm down, 200 mm left of center"
  tab.press("shift+right")
  expect tab.is_visible("This position fails")
  expect text(tab, "#checks .broken") == "Too close to the mirror | Sensor housing: in the way"
  expect text(tab, "#template-position") == "160 mm down, 200 mm left of center"

  tab.click("Open the template")
  expect text(tab, ".figures dd") == "160 mm | 200 mm left of center | ±10 mm | 2.6 m"
  expect text(tab, ".legs dd") == "160 mm | 500 mm | 1,010 mm | 600 mm | 300 mm | 2,600 mm"
  tab.click("Inches")
  expect text(tab, ".figures dd") == "6 1/4 in | 7 7/8 in left of center | ±3/8 in | 8 ft 6 in"

  go_to(tab, "Fleet")
  expect tab.is_visible("Templates for 2 of 3 models")
  expect text(tab, ".badge").ends_with("No position works")
  tab.click("Open Step van")
  expect tab.texts(css(".reasons b")) == [
    "View crosses the tinted band",
    "View leaves the wiped glass",
    "A parked wiper is in the view",
    "Short driver: view is blocked",
    "Tall driver: view is blocked",
  ]
}

test "saved data that can't be read is reported" {
  tab = open_tab("/")
  expect text(tab, ".alert") == ""
  tab.store(:local, "fleet", "not a fleet")
  expect text(tab, ".alert").contains("can't be read, so these are the samples")
}

test "every screen fits a phone" {
  set_time_limit(120s)
  tab = open_window(390, each(Pointer.all))
  for screen in Screen.all {
    go_to(tab, screen.label)
    for width in 320..=480 by 10 {
      tab.resize(width, 800)
      expect not tab.overflows_horizontally(css("html"))
    }
  }
}

test "Redo is on the screen of the narrowest phone" {
  redo = open_window(320, :finger).bounding_box("Redo")
  expect redo.x + redo.width <= 320.0 and redo.width >= 44.0
}

test "no control lies over another, on any screen, at any width" {
  set_time_limit(120s)
  var rng = random.new(1)
  tab = open_window(1280, each(Pointer.all))
  for _ in 0..4 {
    go_to(tab, "Placement")
    enter(tab, "Model name", random_wide_name(edit rng))
    for screen in Screen.all {
      go_to(tab, screen.label)
      for width in [320, 768, 769, random_window_width(edit rng), random_window_width(edit rng)] {
        tab.resize(width, 900)
        boxes = tab.bounding_boxes(css("a, button, input, select, summary"))
        for i, box in boxes { expect boxes[..i].filter(other => other.overlaps(box)) == [] }
      }
    }
  }
}

test "clicking and typing at random breaks nothing" {
  set_time_limit(120s)
  open_tab("/").run_random_steps(80)
}
