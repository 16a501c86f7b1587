import random
import test_tabs { css, open_tab }
import ./helpers { Pointer, random_wide_name, random_window_width, enter, go_to, open_window, text }

with test_tabs

test "a first visit opens a sample whose camera passes" {
  tab = open_tab("/")
  expect tab.value("Model name") == "Panel van" and tab.is_visible("This position passes")
}

test "two samples have a template, and the third has reasons" {
  tab = open_tab("/")
  go_to(tab, "Fleet")
  expect tab.texts(css(".summary"))[..2]
    == ["200 mm down, on the centerline", "115 mm down, 190 mm left of center"]
  expect text(tab, ".cable") == "2.9 m | 2.6 m | –"
}

test "saved data that can't be read is reported" {
  tab = open_tab("/")
  expect text(tab, ".alert") == ""
  tab.store(:local, "fleet", "not a fleet")
  expect text(tab, ".alert").contains("can't be read, so these are the samples")
}

test "every screen fits a phone" {
  set_time_limit(120s)
  tab = open_window(390, each(Pointer.all))
  for screen in Screen.all {
    go_to(tab, screen.label)
    for width in 320..=480 by 10 {
      tab.resize(width, 800)
      expect not tab.overflows_horizontally(css("html"))
    }
  }
}

test "Redo is on the screen of the narrowest phone" {
  redo = open_window(320, :finger).bounding_box("Redo")
  expect redo.x + redo.width <= 320.0 and redo.width >= 44.0
}

test "no control lies over another, on any screen, at any width" {
  set_time_limit(120s)
  var rng = random.new(1)
  tab = open_window(1280, each(Pointer.all))
  for _ in 0..4 {
    go_to(tab, "Placement")
    enter(tab, "Model name", random_wide_name(edit rng))
    for screen in Screen.all {
      go_to(tab, screen.label)
      for width in [320, 768, 769, random_window_width(edit rng), random_window_width(edit rng)] {
        tab.resize(width, 900)
        boxes = tab.bounding_boxes(css("a, button, input, select, summary"))
        for i, box in boxes { expect boxes[..i].filter(other => other.overlaps(box)) == [] }
      }
    }
  }
}

test "clicking and typing at random breaks nothing" {
  set_time_limit(120s)
  open_tab("/").run_random_steps(80)
}
