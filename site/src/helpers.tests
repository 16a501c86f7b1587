// Page tests use a fleet whose answers can be worked out by hand.
import json
import random
import test_tabs { BrowserTab, css, open_blank_tab, open_tab, role }
import ./rules/fixtures { plain_kit, upright_van }
import ./rules/fleet { Fleet, Model }
import ./rules/geometry { Point }
import ./rules/glass { Glass }
import ./rules/kit { Kit }
import ./rules/van { Van }

// This band covers all of the glass.
const dark_van = Van { ..upright_van, glass: Glass { ..upright_van.glass, height: 600, tint: 600 } }

pub fn test_fleet() -> Fleet {
  Fleet {
    kit: plain_kit,
    models: [
      Model { id: 1, name: "Upright", van: upright_van },
      Model { id: 2, name: "Dark", van: dark_van },
    ],
  }
}

pub fn fleet_of(van: Van, kit: Kit, choice: Point? = none) -> Fleet {
  Fleet { kit, models: [Model { id: 1, name: "Van", van, choice }] }
}

pub fn open_fleet(fleet: Fleet) -> BrowserTab {
  tab = open_tab("/")
  tab.store(:local, "fleet", json.encode(fleet))
  tab
}

pub type Pointer = mouse | finger

// Opens the sample fleet. With a finger, the page sees a touch screen, so its controls are larger.
pub fn open_window(width: Int, pointer: Pointer) -> BrowserTab {
  tab = open_blank_tab()
  if pointer == :finger { tab.add_touch_screen() }
  tab.resize(width, 900)
  tab.visit("/")
  tab
}

// Half of these are a phone's, where there's least room.
pub fn random_window_width(edit rng: random.Rng) -> Int {
  320 + rng.below(if rng.chance(0.5) { 160 } else { 1000 })
}

// From a letter to several lines, with or without a gap to break at.
pub fn random_wide_name(edit rng: random.Rng) -> Text {
  words = List.filled_by(1 + rng.below(4), _ => "W".repeat(1 + rng.below(15)))
  words.join(if rng.chance(0.5) { " " } else { "" })
}

pub fn go_to(tab: BrowserTab, screen: Str) { tab.click(role(:tab, screen)) }

pub fn outline(tab: BrowserTab, selector: Str) -> Text? { tab.attribute(css(selector), "points") }

pub fn text(tab: BrowserTab, selector: Str) -> Text { tab.texts(css(selector)).join(" | ") }

pub const drawing = "Camera position"

// Moves the camera this many millimeters with the arrow keys.
pub fn walk(tab: BrowserTab, right: Int = 0, down: Int = 0) {
  for (distance, key) in [(right, "right"), (-right, "left"), (down, "down"), (-down, "up")] {
    for _ in 0..distance / 50 { tab.press_in(drawing, "shift+{key}") }
    for _ in 0..distance % 50 / 5 { tab.press_in(drawing, key) }
  }
}

// Brings the camera here with the mouse, and lets go. The place mustn't be under the camera.
pub fn drop_at(tab: BrowserTab, right: Int, down: Int) {
  tab.point_at(drawing, F64(right), F64(down))
  tab.pointer_down()
  tab.pointer_up()
}

pub fn enter(tab: BrowserTab, field: Str, entry: Str) {
  tab.type(field, entry)
  tab.press("enter")
}

pub fn open_section(tab: BrowserTab, title: Str) { tab.click(css("summary", text: title)) }

pub fn choose_file(tab: BrowserTab, contents: Str) {
  go_to(tab, "Fleet")
  tab.add_file("fleet.json", "application/json", contents.bytes)
  tab.type(css("input[type=file]"), "fleet.json")
}

pub fn replace_from_file(tab: BrowserTab, contents: Str) {
  choose_file(tab, contents)
  tab.click("Replace")
}

pub fn saved_fleet(tab: BrowserTab) -> Fleet {
  json.try_decode<Fleet>(tab.stored(:local, "fleet") else "") else panic("no fleet is saved")
}

// Enters each amount, and checks that its field still shows it afterward.
pub fn fill(tab: BrowserTab, entries: [(Str, Int)]) {
  for (field, amount) in entries { enter(tab, field, "{amount}") }
  for (field, amount) in entries { expect tab.value(field) == "{amount}" }
}
