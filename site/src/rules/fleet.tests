import json
import random { Rng }
import unicode
import ./fixtures { area }
import ./samples { panel_van, sample_fleet, sample_kit }
import ./scene { Scene }
import ./survey { Survey }

test "two models never share a name" {
  var fleet = sample_fleet()
  expect fleet.add("city VAN", panel_van) == 4
  expect fleet.model(4)?.name == "city VAN 2"
  expect not fleet.rename(4, "panel van")
  expect fleet.rename(1, "PANEL VAN")
}

test "two areas of a model never share a name" {
  var model = copy sample_fleet().models[0]
  for _ in 0..3 { model.van.add_area() }
  expect not model.rename_area(1, "area 1") and not model.rename_area(1, "area  3")
  expect model.rename_area(1, " AREA 2 ")
  expect area_names(model) == ["Area 1", "AREA 2", "Area 3"]
}

test "the last model stays" {
  var fleet = sample_fleet()
  for id in 1..=3 { fleet.remove(id) }
  expect fleet.models.map(model => model.id) == [3]
}

test "a fleet reads back, unless it breaks a rule" {
  saved = json.encode(sample_fleet())
  expect json.try_decode<Fleet>(saved) == sample_fleet()
  expect json.try_decode<Fleet>(saved.replace("City van", "Step van")) is none
  expect json.try_decode<Fleet>(saved.replace(`"slope":48`, `"slope":0`)) is none
  expect json.try_decode<Fleet>(saved.replace(`"lens_gap":40`, `"lens_gap":47`)) is none
}

test "the samples show both outcomes" {
  outcomes = sample_fleet().models.map(model => Survey(Scene(model.van, sample_kit)).outcome(none))
  expect outcomes.map(outcome => outcome is :template(_)) == [true, true, false]
}

// Every character that Unicode calls white space.
const gaps = " \t\n\u{b}\u{c}\r\u{85}\u{a0}\u{1680}\u{2000}\u{2001}\u{2002}\u{2003}\u{2004}\u{2005}"
  + "\u{2006}\u{2007}\u{2008}\u{2009}\u{200a}\u{2028}\u{2029}\u{202f}\u{205f}\u{3000}"

// There are few words, so names often meet, and often meet one that has been given a number.
fn random_name(edit rng: Rng) -> Text {
  (words, blanks) =
    (["City van", "city VAN", "Cityvan", "City van 2", "City van 3"], gaps.chars.list())
  var name = ""
  for i, word in " {words[rng.below(words.size)]} ".split(' ').list() {
    for _ in 0..if i == 0 { 0 } else { rng.between(1, 2) } {
      name.push_char(if rng.chance(0.5) { ' ' } else { blanks[rng.below(blanks.size)] })
    }

    name.add(word)
  }

  name
}

// What someone would say who read the name aloud.
fn spoken(name: Str) -> Text {
  var plain = name.lower_ascii()
  for gap in gaps.chars { plain = plain.replace("{gap}", " ") }
  plain.words().list().join(" ")
}

fn sound_different(names: [Text]) -> Bool {
  Set.of(names.map(name => spoken(name))).size == names.size
}

fn model_names(fleet: Fleet) -> List<Text> { fleet.models.map(model => "{model.name}") }
fn area_names(model: Model) -> List<Text> { model.van.areas.map(it => "{it.name}") }

test "however models are added and renamed, a name is refused just when it reads as another's" {
  var rng = random.new(each(0..20)), fleet = sample_fleet()
  for _ in 0..30 {
    (name, id) = (random_name(edit rng), rng.between(1, fleet.models.size))
    if rng.chance(0.3) {
      _ = fleet.add(name, panel_van)
    } else {
      is_free = fleet.models.all(other => other.id == id or spoken(other.name) != spoken(name))
      expect fleet.rename(id, name) == is_free
    }

    expect sound_different(model_names(fleet))
  }
}

// Names that an earlier version would have saved together. It told them apart by their gaps.
fn names_once_allowed(edit rng: Rng, count: Int) -> List<Text> {
  var names = Map<Text, Text>()
  while names.size < count {
    name = random_name(edit rng)
    names[unicode.name_key(name)] = name
  }

  names.values()
}

fn expect_told_apart(saved: [Text], opened: [Text]) {
  expect opened.size == saved.size and sound_different(opened)
  for i, name in saved {
    is_first = saved[..i].all(earlier => spoken(earlier) != spoken(name))
    expect if is_first { opened[i] == name } else { opened[i].starts_with("{name} ") }
  }
}

test "whatever names a fleet was saved with, it opens whole, and no two of them read alike" {
  var rng = random.new(each(0..100)), fleet = sample_fleet()
  fleet.is_in_inches = true
  expect fleet.rename(2, "Tagged van")
  for i in 3..6 { _ = fleet.add("Copy {i}", panel_van) }
  fleet.change_model(2, model => {
    model.choice = Point { x: 190, y: 115 }
    model.van.areas = List.filled_by(12, i => area("Tag {i}", :sticker, (i, 900), (10, 10)))
  })

  (before, models, tags) = (
    model_names(fleet) + area_names(fleet.models[1]),
    names_once_allowed(edit rng, 6),
    names_once_allowed(edit rng, 12),
  )

  opened = json.decode<Fleet>(with_names(fleet, before, models + tags))
  expect_told_apart(models, model_names(opened))
  expect_told_apart(tags, area_names(opened.models[1]))
  expect json.encode(opened)
    == with_names(fleet, before, model_names(opened) + area_names(opened.models[1]))
}

// The fleet's saved text, with each of these names replaced.
fn with_names(fleet: Fleet, from: [Text], to: [Text]) -> Text {
  var saved = json.encode(fleet)
  for i, name in from { saved = saved.replace(json.quote(name), json.quote(to[i])) }
  saved
}
