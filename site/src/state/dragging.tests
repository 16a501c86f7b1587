import json
import test_tabs { BrowserTab, open_tab, role }
import ../helpers {
  Pointer, drawing, go_to, open_fleet, open_section, saved_fleet, test_fleet, text,
}
import ../rules/fleet { Fleet }

with test_tabs

const suggested = "170 mm down, 175 mm left of center"

fn carry(tab: BrowserTab, x: F64, y: F64) {
  tab.point_at(drawing, -175.0, 170.0)
  tab.pointer_down()
  tab.point_at(drawing, x, y)
}

test "a drop that passes moves the template, as one step that's saved" {
  tab = open_fleet(test_fleet())
  carry(tab, 200.0, 200.0)
  tab.point_at(drawing, 300.0, 250.0)
  expect text(tab, "#position") == "250 mm down, 300 mm right of center"
  expect text(tab, "#template-position") == suggested
  tab.pointer_up()
  tab.click("Undo")
  expect text(tab, "#position") == suggested and tab.is_disabled("Undo")
  tab.click("Redo")
  tab.reload()
  expect text(tab, "#template-position") == "250 mm down, 300 mm right of center"
  tab.click("Use the suggested position")
  expect text(tab, "#position") == suggested
}

test "a drop that fails says why, and leaves the template alone" {
  tab = open_fleet(test_fleet())
  carry(tab, -400.0, 400.0)
  tab.pointer_up()
  expect tab.is_visible("This position fails")
  expect text(tab, "#checks .broken")
    == "Tall: view is blocked | Drivers in between: view is blocked"
  expect text(tab, "#template-position") == suggested and tab.is_disabled("Undo")
  tab.click("Back to the template's position")
  expect tab.is_visible("This position passes") and text(tab, "#checks .broken") == ""
}

test "a camera that's picked up by its corner doesn't jump" {
  tab = open_fleet(test_fleet())
  tab.point_at(drawing, -215.0, 150.0)
  tab.pointer_down()
  expect text(tab, "#position") == suggested
  tab.point_at(drawing, -235.0, 200.0)
  expect text(tab, "#position") == "220 mm down, 195 mm left of center"
}

test "Escape gives up a drag" {
  tab = open_fleet(test_fleet())
  carry(tab, 300.0, 250.0)
  tab.press("escape")
  tab.point_at(drawing, 250.0, 250.0)
  tab.pointer_up()
  expect text(tab, "#position") == suggested and tab.is_disabled("Undo")
}

test "Escape takes the camera back to a failing position that it was picked up from" {
  tab = open_fleet(test_fleet())
  tab.press_in(drawing, "shift+up")
  carry(tab, 300.0, 250.0)
  tab.press("escape")
  expect text(tab, "#position") == "120 mm down, 175 mm left of center"
  expect text(tab, "#template-position") == suggested
}

test "a second finger is ignored, and a canceled touch saves nothing" {
  tab = open_fleet(test_fleet())
  tab.finger_down(drawing, 300.0, 250.0)
  tab.finger_down(drawing, -300.0, 250.0, finger: 2)
  tab.finger_up(finger: 2)
  expect text(tab, "#position") == "250 mm down, 300 mm right of center"
  tab.cancel_touch()
  expect text(tab, "#position") == suggested and tab.is_disabled("Undo")
}

test "a finger that's lifted on another screen doesn't keep hold of the camera" {
  tab = open_fleet(test_fleet())
  tab.finger_down(drawing, 300.0, 250.0)
  tab.click("Open the template")
  tab.finger_up()
  go_to(tab, "Placement")
  expect text(tab, "#position") == suggested and tab.is_disabled("Undo")
  tab.finger_down(drawing, -300.0, 250.0, finger: 2)
  tab.finger_up(finger: 2)
  expect text(tab, "#template-position") == "250 mm down, 300 mm left of center"
}

type Interruption = template | fleet | other_model | undo | escape

fn interrupt(tab: BrowserTab, interruption: Interruption) {
  match interruption {
    :template => tab.press_in(role(:tab, "Template"), "enter")
    :fleet => tab.press_in(role(:tab, "Fleet"), "enter")
    :other_model => tab.type("Van model", "Dark")
    :undo => tab.press_in(drawing, "ctrl+z")
    :escape => tab.press_in(drawing, "escape")
  }
}

test "whatever interrupts a drag, the camera is free once the pointer has let go" {
  set_time_limit(120s)
  tab = open_fleet(test_fleet())
  tab.press_in(drawing, "down")
  carry(tab, 300.0, 250.0)
  interrupt(tab, each(Interruption.all))
  tab.pointer_up()
  go_to(tab, "Placement")
  tab.type("Van model", "Upright")

  left_at = text(tab, "#position")
  tab.point_at(drawing, -300.0, 200.0)
  expect text(tab, "#position") == left_at
  tab.press_in(drawing, "down")
  expect text(tab, "#position") != left_at
  tab.finger_down(drawing, 200.0, 400.0)
  tab.finger_up()
  expect text(tab, "#position") == "400 mm down, 200 mm right of center"
}

test "the arrow keys move the camera, and the template stops at the last pass" {
  tab = open_fleet(test_fleet())
  tab.press_in(drawing, "shift+left")
  for _ in 0..3 { tab.press_in(drawing, "up") }
  expect text(tab, "#position") == "155 mm down, 225 mm left of center"
  expect text(tab, "#checks .broken") == "View crosses the tinted band"
  expect text(tab, "#template-position") == "160 mm down, 225 mm left of center"
  tab.press("ctrl+z")
  expect text(tab, "#position") == "165 mm down, 225 mm left of center"
}

test "a trial isn't carried to another model" {
  tab = open_fleet(test_fleet())
  tab.press_in(drawing, "shift+up")
  tried = text(tab, "#position")
  tab.type("Van model", "Dark")
  expect text(tab, "#position") != tried
}

test "two tabs share the fleet, and neither can undo the other's work" {
  (first, second) = (open_fleet(test_fleet()), open_tab("/"))
  first.press_in(drawing, "down")
  second.press_in(drawing, "left")
  expect text(first, "#position") == "175 mm down, 180 mm left of center"
  expect first.is_disabled("Undo") and second.is_enabled("Undo")
}

// Types this in the Panel van's "Tinted band", and drags its camera to 150 down, 300 left.
fn drag_by_finger_after_typing(tint: Str) -> BrowserTab {
  tab = open_tab("/")
  tab.tap("Tinted band")
  tab.type("Tinted band", tint)
  tab.finger_down(drawing, 0.0, 200.0)
  tab.finger_move(drawing, -300.0, 150.0)
  tab.finger_up()
  expect text(tab, "#position") == "150 mm down, 300 mm left of center"
  tab
}

test "a finger's drop fails in a band that has only just been typed" {
  tab = drag_by_finger_after_typing("260")
  expect tab.is_visible("This position fails")
  expect text(tab, "#checks .broken") == "View crosses the tinted band"
  expect text(tab, "#template-position") == "285 mm down, 415 mm right of center"
  expect tab.is_visible("Needs 3.4 m of cable")
  tab.tap("Open the template")
  expect text(tab, ".figures dd") == "285 mm | 415 mm right of center | ±10 mm | 3.4 m"
}

test "a finger's drop that passes is saved, and so is what had just been typed" {
  tab = drag_by_finger_after_typing("130")
  expect tab.is_visible("This position passes") and tab.is_visible("Needs 2.5 m of cable")
  tab.reload()
  expect tab.value("Tinted band") == "130"
  expect text(tab, "#template-position") == "150 mm down, 300 mm left of center"
}

type Typing = entered | just_before | on_the_way

// `section` is the one to open first, if the field isn't in sight.
data Entry { field: Str, typed: Str, section: Str? = none, is_given_up: Bool = false }

const entries = [
  Entry { field: "Tinted band", typed: "260" },
  Entry { field: "Tinted band", typed: "260", is_given_up: true },
  Entry { field: "Tinted band", typed: "9999" },
  Entry { field: "Glass height", typed: "1100" },
  Entry { field: "Clear up", typed: "20", section: "Drivers' protected view" },
]

// Brings the camera to 250 down, 300 right, and returns what the page then says and has saved.
fn after_drag(tab: BrowserTab, entry: Entry, pointer: Pointer, typing: Typing) -> (Text, Fleet) {
  tab.store(:local, "fleet", json.encode(test_fleet()))
  tab.reload()
  if entry.section is some(title) { open_section(tab, title) }
  if typing != :on_the_way { tab.type(entry.field, entry.typed) }
  if typing == :entered { tab.press("enter") }
  if pointer == :mouse {
    tab.point_at(drawing, 300.0, 250.0)
    tab.pointer_down()
  } else {
    tab.finger_down(drawing, 300.0, 250.0)
  }

  if typing == :on_the_way { tab.type(entry.field, entry.typed) }
  if entry.is_given_up { tab.press_in(drawing, "escape") }
  if pointer == :mouse { tab.pointer_up() } else { tab.finger_up() }
  (text(tab, ".results"), saved_fleet(tab))
}

test "whatever is typed counts for a drag, as if Enter had been pressed before it" {
  set_time_limit(120s)
  (tab, entry) = (open_tab("/"), each(entries))
  expected = after_drag(tab, entry, :mouse, :entered)
  for pointer in Pointer.all {
    for typing in [Typing.just_before, :on_the_way] {
      expect after_drag(tab, entry, pointer, typing) == expected
    }
  }
}
