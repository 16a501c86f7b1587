import json
import random
import test_tabs { BoundingBox, BrowserTab, css, open_tab, wait }
import ../helpers {
  Pointer, random_wide_name, random_window_width, drawing, drop_at, enter, go_to, open_fleet,
  open_section, open_window, saved_fleet, test_fleet, text,
}
import ../rules/fleet { Fleet, Model }

with test_tabs

test "each model has one position or its reasons, and one sheet" {
  tab = open_fleet(test_fleet())
  go_to(tab, "Fleet")
  expect tab.is_visible("Templates for 1 of 2 models")
  expect text(tab, ".badge") == "Has a template | No position works"
  expect text(tab, ".summary")
    == "170 mm down, 175 mm left of center | Too close to the mirror. View crosses the tinted band."
  expect text(tab, ".cable") == "2.8 m | –"
  tab.click("All sheets")
  expect text(tab, ".sheet h2") == "Upright | Dark" and tab.count(css(".cutout")) == 1
  tab.click("Every model")
  expect text(tab, ".sheet h2") == "Upright"
}

test "the list and every sheet have the manager's position, as soon as she moves it" {
  tab = open_fleet(test_fleet())
  go_to(tab, "Fleet")
  tab.click("Open Upright")
  tab.press_in(drawing, "shift+down")
  tab.press_in(drawing, "right")
  go_to(tab, "Fleet")
  expect text(tab, ".summary").starts_with("220 mm down, 170 mm left of center | ")
  tab.click("All sheets")
  expect text(tab, ".figures dd") == "220 mm | 170 mm left of center | ±9 mm | 2.9 m"
}

test "the list follows a change to a model, and a change to the kit" {
  tab = open_fleet(test_fleet())
  go_to(tab, "Fleet")
  tab.click("Open Upright")
  enter(tab, "Tinted band", "230")
  go_to(tab, "Fleet")
  expect text(tab, ".cable") == "3.1 m | –"
  tab.click("Open Dark")
  expect tab.value("Model name") == "Dark"
  open_section(tab, "Camera")
  enter(tab, "Cable slack", "1300")
  go_to(tab, "Fleet")
  expect text(tab, ".cable") == "4.1 m | –"
}

test "models are added, duplicated and deleted, and Undo brings one back" {
  tab = open_fleet(test_fleet())
  go_to(tab, "Fleet")
  tab.click("Delete Upright")
  expect tab.is_disabled("Delete Dark") and tab.is_visible("Templates for 0 of 1 model")
  tab.click("Undo")
  tab.click("Duplicate Dark")
  expect tab.is_focused("Model name") and tab.value("Tinted band") == "600"
  go_to(tab, "Fleet")
  tab.click("Add a model")
  go_to(tab, "Fleet")
  expect text(tab, "td .link") == "Upright | Dark | Dark 2 | New van"
}

// The position and the cable in this row of the list, counting from 0.
fn listed_template(tab: BrowserTab, row: Size) -> Text {
  go_to(tab, "Fleet")
  "{tab.texts(css(".summary"))[row]} | {tab.texts(css(".cable"))[row]}"
}

test "a change to the camera can move another model's template, and Undo moves it back" {
  set_time_limit(120s)
  tab = open_tab("/")
  tab.type("Van model", "City van")
  drop_at(tab, 200, 150)
  tab.type("Van model", "Panel van")
  open_section(tab, "Camera")
  enter(tab, "Body width", "160")
  expect listed_template(tab, 1) == "105 mm down, 215 mm left of center | 2.6 m"
  tab.click("Undo")
  expect listed_template(tab, 1) == "150 mm down, 200 mm right of center | 2.3 m"
}

test "a duplicate starts at the suggested position, and the original keeps its own" {
  tab = open_tab("/")
  drop_at(tab, -300, 150)
  go_to(tab, "Fleet")
  tab.click("Duplicate Panel van")
  expect listed(tab) == "Panel van | City van | Step van | Panel van 2"
  expect listed_template(tab, 0) == "150 mm down, 300 mm left of center | 2.5 m"
  expect listed_template(tab, 3) == "200 mm down, on the centerline | 2.9 m"
}

test "a duplicate's name is the whole of the original's, and then the first free number" {
  set_time_limit(120s)
  tab = open_tab("/")
  for name in ["Panel van", "Panel van 2", "Panel van"] {
    go_to(tab, "Fleet")
    tab.click("Duplicate {name}")
  }

  expect listed(tab)
    == "Panel van | City van | Step van | Panel van 2 | Panel van 2 2 | Panel van 3"
}

fn open_list(width: Int, pointer: Pointer) -> BrowserTab {
  tab = open_window(width, pointer)
  go_to(tab, "Fleet")
  tab
}

fn listed(tab: BrowserTab) -> Text {
  go_to(tab, "Fleet")
  text(tab, "td .link")
}

fn icon(tab: BrowserTab, button: Str) -> BoundingBox {
  tab.bounding_box(css("[aria-label='{button}'] svg"))
}

// Presses whatever is on top at this point of the box, which is halfway down unless `down` is
// given.
fn press(tab: BrowserTab, pointer: Pointer, box: BoundingBox, across: F64, down: F64? = none) {
  page = tab.bounding_box(css("main"))
  (x, y) = (box.x + across - page.x, box.y + (down else box.height / 2.0) - page.y)
  if pointer == :mouse {
    tab.point_at(css("main"), x, y)
    tab.pointer_down()
    tab.pointer_up()
  } else {
    tab.finger_down(css("main"), x, y)
    tab.finger_up()
  }
}

test "a click on the middle of the Duplicate icon duplicates, in a window of any width" {
  set_time_limit(120s)
  tab = open_list(each(720, 320, 390, 768, 769, 1280), :mouse)
  box = icon(tab, "Duplicate Panel van")
  press(tab, :mouse, box, box.width / 2.0)
  expect text(tab, ".toast") == "" and tab.value("Model name") == "Panel van 2"
  expect text(tab, "#template-position") == "200 mm down, on the centerline"
  expect listed(tab) == "Panel van | City van | Step van | Panel van 2"
  tab.reload()
  expect listed(tab) == "Panel van | City van | Step van | Panel van 2"
}

test "a tap on the right of the Duplicate icon duplicates" {
  tab = open_list(each(768, 390), :finger)
  box = icon(tab, "Duplicate City van")
  press(tab, :finger, box, box.width - 2.0)
  expect listed(tab) == "Panel van | City van | Step van | City van 2"
}

test "a click on the left of the Delete icon deletes, and Undo brings the model back" {
  tab = open_list(720, :mouse)
  press(tab, :mouse, icon(tab, "Delete City van"), 2.0)
  expect listed(tab) == "Panel van | Step van"
  tab.click("Undo")
  expect listed(tab) == "Panel van | City van | Step van"
}

test "the only model can be duplicated, beside a Delete that's off" {
  tab = open_list(720, :mouse)
  tab.click("Delete City van")
  tab.click("Delete Step van")
  expect tab.is_disabled("Delete Panel van")
  box = icon(tab, "Duplicate Panel van")
  press(tab, :mouse, box, box.width / 2.0)
  expect listed(tab) == "Panel van | Panel van 2"
}

test "on a phone, a long name and its two buttons are on the screen and clear of each other" {
  name = "Long wheelbase high roof panel van with bulkhead 2024"
  tab = open_window(390, each(Pointer.all))
  enter(tab, "Model name", name)
  go_to(tab, "Fleet")
  boxes = ["Open", "Duplicate", "Delete"].map(verb => tab.bounding_box("{verb} {name}"))
  for i, box in boxes {
    expect 0.0 <= box.x and box.x + box.width <= 390.0
    expect not boxes[..i].any(other => other.overlaps(box))
  }

  expect not tab.overflows_horizontally(css("html"))
}

// Puts one to three models on the Fleet screen, at a random width, and returns their names.
fn list_random_models(tab: BrowserTab, edit rng: random.Rng) -> List<Text> {
  names = List.filled_by(1 + rng.below(3), i => "{random_wide_name(edit rng)}{i}")
  dark = test_fleet().models[1]
  models = List.filled_by(names.size, i => Model { ..dark, id: i, name: names[i] })
  tab.store(:local, "fleet", json.encode(Fleet { ..test_fleet(), models }))
  tab.resize(random_window_width(edit rng), 1400)
  go_to(tab, "Fleet")
  names
}

// Just inside an edge of the box, or anywhere in it, short of a button's rounded corners.
fn random_spot_in(box: BoundingBox, edit rng: random.Rng) -> (F64, F64) {
  (x, y) = (4.0 + (box.width - 8.0) * rng.float(), 4.0 + (box.height - 8.0) * rng.float())
  [(1.0, y), (box.width - 1.0, y), (x, 1.0), (x, box.height - 1.0), (x, y)][rng.below(5)]
}

test "wherever one of a model's buttons is pressed, it does its own job and no other" {
  set_time_limit(120s)
  var rng = random.new(1)
  pointer = each(Pointer.all)
  tab = open_window(1280, pointer)
  for round in 0..24 {
    names = list_random_models(tab, edit rng)
    (verb, name) = (["Open", "Duplicate", "Delete"][round % 3], names[rng.below(names.size)])
    box = tab.bounding_box("{verb} {name}")
    (across, down) = random_spot_in(box, edit rng)

    // In a wide window, a long name can make the table scroll.
    tab.scroll_by(css("table"), box.x + across - 300.0, 0.0)
    press(tab, pointer, tab.bounding_box("{verb} {name}"), across, down: down)
    expect saved_fleet(tab).models.map(model => model.name) == match verb {
      "Duplicate" => names + ["{name} 2"]
      "Delete" if names.size > 1 => names.filter(other => other != name)
      else => names
    }

    if verb == "Open" { expect tab.value("Model name") == name }

    // The toast goes.
    wait(1m)
  }
}

test "nothing covers any part of Duplicate or Delete" {
  set_time_limit(120s)
  tab = open_list(each(320, 769), each(Pointer.all))
  for button in ["Duplicate City van", "Delete City van"] {
    size = tab.bounding_box(button).width

    // `point_at` fails if something else is on top.
    for pixel in 1..size.to_int_clamped(0, 100) {
      expect tab.point_at(button, size / 2.0, F64(pixel)) succeeds
      expect tab.point_at(button, F64(pixel), size / 2.0) succeeds
    }
  }
}

test "a model's buttons are full size, with their icons apart, and a card has room for it all" {
  set_time_limit(120s)
  var rng = random.new(2)
  pointer = each(Pointer.all)
  size = if pointer == :mouse { 28.0 } else { 44.0 }
  tab = open_window(1280, pointer)
  for _ in 0..12 {
    for name in list_random_models(tab, edit rng) {
      (left, right) = (icon(tab, "Duplicate {name}"), icon(tab, "Delete {name}"))
      expect right.x - (left.x + left.width) >= 10.0
    }

    for box in tab.bounding_boxes(css("td .icon")) {
      expect box.width >= size and box.height >= size
    }

    window = tab.bounding_box(css("html"))
    if window.width <= 768.0 {
      for box in tab.bounding_boxes(css("td button")) {
        expect 0.0 <= box.x and box.x + box.width <= window.width
      }
    }
  }
}
