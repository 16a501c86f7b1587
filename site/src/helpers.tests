// Page tests use a fleet whose answers can be worked out by hand.
import json
import test_tabs { BrowserTab, css, open_tab }
import ./rules/fixtures { plain_kit, upright_van }
import ./rules/fleet { Fleet, Model }
import ./rules/geometry { Point }
import ./rules/glass { Glass }
import ./rules/kit { Kit }
import ./rules/van { Van }

// This band covers all of the glass.
const dark_van = Van { ..upright_van, glass: Glass { ..upright_van.glass, height: 600, tint: 600 } }

pub fn test_fleet() -> Fleet {
  Fleet {
    kit: plain_kit,
    models: [
      Model { id: 1, name: "Upright", van: upright_van },
      Model { id: 2, name: "Dark", van: dark_van },
    ],
  }
}

pub fn open_fleet(fleet: Fleet = test_fleet()) -> BrowserTab {
  tab = open_tab("/")
  tab.store(:local, "fleet", json.encode(fleet))
  tab
}

pub fn open_van(van: Van, choice: Point? = none, kit: Kit = plain_kit) -> BrowserTab {
  open_fleet(fleet: Fleet { kit, models: [Model { id: 1, name: "Van", van, choice }] })
}

pub fn outline(tab: BrowserTab, selector: Str) -> Text? { tab.attribute(css(selector), "points") }

pub fn text(tab: BrowserTab, selector: Str) -> Text { tab.texts(css(selector)).join(" | ") }

pub const drawing = "Camera position"

pub fn enter(tab: BrowserTab, field: Str, entry: Str) {
  tab.type(field, entry)
  tab.press("enter")
}

pub fn open_section(tab: BrowserTab, title: Str) { tab.click(css("summary", text: title)) }

pub fn saved_fleet(tab: BrowserTab) -> Fleet {
  json.try_decode<Fleet>(tab.stored(:local, "fleet") else "") else panic("no fleet is saved")
}

// Enters each amount, and checks that its field still shows it afterward.
pub fn fill(tab: BrowserTab, entries: [(Str, Int)]) {
  for (field, amount) in entries { enter(tab, field, "{amount}") }
  for (field, amount) in entries { expect tab.value(field) == "{amount}" }
}
