import random
import test_tabs { BrowserTab, css, open_tab, wait }
import ../helpers {
  choose_file, enter, go_to, open_fleet, open_section, replace_from_file, saved_fleet, test_fleet,
  text,
}
import ../rules/fixtures { area }
import ../rules/fleet { Model }
import ../rules/geometry { Point }
import ../rules/samples { sample_fleet }

with test_tabs

test "a saved file opens in another browser, and that can be undone" {
  mine = open_fleet(test_fleet())
  go_to(mine, "Fleet")
  mine.click("Save to a file")
  theirs = open_tab("/", browser: "colleague")
  replace_from_file(theirs, mine.downloads()[0].text())
  expect saved_fleet(theirs) == test_fleet() and text(theirs, "td .link") == "Upright | Dark"
  theirs.click("Undo")
  expect text(theirs, "td .link") == "Panel van | City van | Step van"
}

test "a file replaces the fleet only once she has been asked, and could save it" {
  set_time_limit(120s)
  file = json.encode(Fleet { ..sample_fleet(), models: [sample_fleet().models[2]] })
  tab = open_tab("/")
  enter(tab, "Model name", "My van")
  mine = saved_fleet(tab)
  choose_file(tab, file)
  expect saved_fleet(tab) == mine
  expect text(tab, "dialog h2") == "Replace your 3 models?"
  expect text(tab, "dialog p").contains("After a reload, Undo won't bring them back")
  tab.click("Cancel")
  expect text(tab, "td .link") == "My van | City van | Step van" and text(tab, "dialog") == ""
  tab.reload()
  go_to(tab, "Fleet")
  expect text(tab, "td .link") == "My van | City van | Step van"

  choose_file(tab, file)
  tab.click("Save mine to a file")
  expect json.decode<Fleet>(tab.downloads()[0].text()) == mine
  tab.click("Replace")
  expect text(tab, "td .link") == "Step van" and text(tab, "dialog") == ""
  tab.click("Undo")
  expect text(tab, "td .link") == "My van | City van | Step van" and saved_fleet(tab) == mine
}

test "a file that isn't a fleet is refused with no question" {
  tab = open_fleet(test_fleet())
  choose_file(tab, "hello")
  expect text(tab, ".toast").starts_with("That file isn't a fleet") and text(tab, "dialog") == ""
  expect saved_fleet(tab) == test_fleet()
}

type Answer = go_on | cancel | escape | reload

// Each of these has its own names, and from one to four models.
fn numbered_fleet(number: Int) -> Fleet {
  dark = test_fleet().models[1]
  models = List.filled_by(1 + number % 4, i => Model { ..dark, id: i, name: "Van {number}.{i}" })
  Fleet { ..test_fleet(), models }
}

test "models go only when she says so, and she's never promised an Undo that outlasts a reload" {
  set_time_limit(120s)
  var rng = random.new(1), mine = numbered_fleet(2)
  tab = open_fleet(mine)
  go_to(tab, "Fleet")
  for round in 0..12 {
    if mine.models.size > 1 and rng.chance(0.5) {
      tab.click("Delete {mine.models[0].name}")
      mine.remove(mine.models[0].id)
      expect text(tab, ".toast").contains("until you reload")
    }

    theirs = numbered_fleet(100 + rng.below(100))
    choose_file(tab, json.encode(theirs))
    expect saved_fleet(tab) == mine

    // Another tab may change the fleet while the question is up.
    if rng.chance(0.5) {
      mine = numbered_fleet(rng.below(100))
      tab.store(:local, "fleet", json.encode(mine))
    }

    expect text(tab, "dialog h2") == "Replace your {mine.models.size.with_noun("model", "models")}?"
    if rng.chance(0.5) {
      tab.click("Save mine to a file")
      expect tab.downloads().last()?.text() == json.encode(mine)
    }

    match Answer.all[round % 4] {
      :go_on => {
        tab.click("Replace")
        mine = theirs
        expect text(tab, ".toast").contains("until you reload")
      }
      :cancel => tab.click("Cancel")
      :escape => tab.press("escape")
      :reload => tab.reload()
    }

    expect saved_fleet(tab) == mine and text(tab, "dialog") == ""
    go_to(tab, "Fleet")

    // The toasts go.
    wait(1m)
  }
}

test "a file with an impossible measurement changes nothing" {
  tab = open_fleet(test_fleet())
  choose_file(tab, json.encode(test_fleet()).replace(`"slope":90`, `"slope":0`))
  expect text(tab, ".toast").contains("That file isn't a fleet")
    and text(tab, ".toast").contains("slope")
  expect saved_fleet(tab) == test_fleet()
}

test "a file with 13 areas in a model changes nothing" {
  var full = test_fleet()
  full.change_model(
    1,
    model => model.van.areas =
      List.filled_by(12, i => area("Tag {i}", :sticker, (0, 900), (10, 10))),
  )
  extra = json.encode(area("One more", :sticker, (0, 900), (10, 10)))
  tab = open_fleet(test_fleet())
  choose_file(tab, json.encode(full).replace(`{"name":"Tag 0"`, extra + `,{"name":"Tag 0"`))
  expect text(tab, ".toast").contains("at most 12 areas") and saved_fleet(tab) == test_fleet()
  replace_from_file(tab, json.encode(full))
  expect saved_fleet(tab) == full
}

test "a fleet that was saved before there were areas opens with none, and with its position" {
  saved = `{"kit":{"camera":{"width":100,"height":60,"depth":40,"lens_right":0,"lens_down":0,`
    + `"lens_gap":20,"required_view":{"side":45,"up":20,"down":30}},`
    + `"driver_view":{"side":45,"up":10,"down":15},"cable_slack":300},`
    + `"models":[{"id":1,"name":"Old","van":{`
    + `"glass":{"top_width":1600,"bottom_width":1600,"height":1000,"slope":90,"tint":150},`
    + `"wipers":[{"across":0,"drop":0,"reach":900,"blade":700,"rests_to":"right",`
    + `"rest_angle":0,"sweep_angle":180}],`
    + `"mirror":{"across":0,"down":150,"width":200,"height":100,"is_fitted":true},`
    + `"drivers":[{"name":"Tall","across":-400,"height":500,"setback":1000}],`
    + `"power":{"side":"left","run":700}},"choice":{"x":300,"y":250}}]}`
  tab = open_tab("/")
  tab.store(:local, "fleet", saved)
  tab.reload()
  expect text(tab, "#template-position") == "250 mm down, 300 mm right of center"
  expect text(tab, ".alert") == "" and saved_fleet(tab).models[0].van.areas == []

  // It's from before there were inches too.
  tab.click("Open the template")
  expect not tab.is_checked("Inches") and text(tab, ".figures dd").starts_with("250 mm | 300 mm")
}

test "a fleet that was saved with two names that read alike opens, and they're told apart" {
  set_time_limit(120s)
  saved = json.encode(sample_fleet()).replace("Panel van", "City  van")
  tab = open_tab("/")
  if each(true, false) {
    tab.store(:local, "fleet", saved)
    tab.reload()
    go_to(tab, "Fleet")
  } else {
    replace_from_file(tab, saved)
  }

  expect text(tab, "td .link") == "City van | City van 2 | Step van" and text(tab, ".alert") == ""
  expect tab.texts(css(".summary"))[..2]
    == ["200 mm down, on the centerline", "115 mm down, 190 mm left of center"]
  tab.click("All sheets")
  expect text(tab, ".sheet h2") == "City van | City van 2 | Step van"
}

test "a saved area that's given a number doesn't take a later area's name" {
  var fleet = sample_fleet()
  fleet.change_model(1, model => {
    model.choice = Point { x: -300, y: 150 }
    model.van.areas = [("Toll tag", -500), ("Second", -400), ("Toll tag 2", -300)].map(
      ((name, across)) => area(name, :sticker, (across, 800), (60, 40))
    )
  })

  tab = open_tab("/")
  tab.store(:local, "fleet", json.encode(fleet).replace("Second", "Toll  tag"))
  tab.reload()
  expect text(tab, "#template-position") == "150 mm down, 300 mm left of center"
  expect text(tab, ".alert") == "" and text(tab, ".toast") == ""
  fields = [1, 2, 3].map(n => css("details[open] fieldset:nth-of-type({n}) label.whole input"))
  open_section(tab, "Keep-out areas")
  expect fields.map(field => tab.value(field)) == ["Toll tag", "Toll  tag 3", "Toll tag 2"]
}

test "a file whose position is far off the glass opens, and gets the suggested one" {
  var far = test_fleet()
  far.change_model(1, model => model.choice = Point { x: 9_000_000_000_000_000, y: 200 })
  tab = open_fleet(test_fleet())
  replace_from_file(tab, json.encode(far))
  tab.reload()
  expect text(tab, "#template-position") == "170 mm down, 175 mm left of center"
  expect text(tab, ".alert").starts_with("Your position no longer passes")
}

// The file, with each of its numbers in turn replaced by this one.
fn with_each_number(file: Str, number: Int) -> List<Text> {
  digits = ascii_set("-0123456789")
  var files = List<Text>()
  for start in 1..file.size {
    end = file.bytes.skip(start, digits)
    if file[start - 1] == ':' and end > start { files.push("{file[..start]}{number}{file[end..]}") }
  }

  files
}

test "whichever number in a file is huge, the file is refused or every screen still works" {
  set_time_limit(120s)
  var fleet = test_fleet()
  fleet.remove(2)
  fleet.change_model(1, model => model.choice = Point { x: 300, y: 250 })
  fleet.change_model(1, model => model.van.areas = [area("Tag", :fitting, (300, 100), (90, 30))])
  huge = each(9_000_000_000_000_000, -9_000_000_000_000_000)
  files = with_each_number(json.encode(fleet), huge)
  expect files.size >= 43
  for i, file in files {
    if json.try_decode<Fleet>(file) is none { continue }
    tab = open_tab("/", browser: "colleague {i}")
    replace_from_file(tab, file)
    expect tab.is_visible("Templates for 1 of 1 model")
    tab.click("Open Upright")
    expect tab.is_visible("This position passes")
    tab.click("Open the template")
    expect tab.count(css(".cutout")) == 1
  }
}

// Saves each unreadable text that the Fleet screen offers, and returns what the files hold.
fn save_unreadable(tab: BrowserTab) -> List<Text> {
  before = tab.downloads().size
  for label in tab.texts(css(".unreadable button")) { tab.click(label) }

  // Only ten downloads can begin in 1.2 s, and the rest wait their turn.
  wait(2s)
  tab.downloads()[before..].map(file => file.text())
}

test "an unreadable fleet can still be saved to a file after an edit has replaced it" {
  tab = open_tab("/")
  go_to(tab, "Fleet")
  expect text(tab, ".unreadable") == ""

  tab.store(:local, "fleet", "not a fleet")
  tab.reload()
  enter(tab, "Slope", "50")
  tab.reload()
  expect tab.value("Slope") == "50"
  go_to(tab, "Fleet")
  expect text(tab, ".unreadable").contains("holds a saved fleet that can't be read")
  expect save_unreadable(tab) == ["not a fleet"]
}

test "each unreadable fleet is offered, whether or not it has been replaced yet" {
  tab = open_fleet(test_fleet())
  for damaged in ["first", "second"] {
    tab.store(:local, "fleet", damaged)
    enter(tab, "Slope", "{40 + damaged.size}")
  }

  go_to(tab, "Fleet")
  tab.store(:local, "fleet", "third")
  expect save_unreadable(tab).sorted() == ["first", "second", "third"]
}

type Event =
  | damage
  | repeat_damage
  | duplicate
  | reload
  | fill_storage
  | free_storage
  | clear_storage

// Damage and edits are the likeliest, so that several unreadable texts pile up.
const events = Event.all[..] + [Event.damage, :damage, :duplicate, :duplicate, :free_storage]

test "whatever happens, the Fleet screen offers just the unreadable texts that the browser holds" {
  set_time_limit(120s)
  file = json.encode(test_fleet())
  texts: List<Text> = ["", file[..100], file.replace(`"slope":90`, `"slope":0`), " é\r\n\t\"<b>\n"]
  var rng = random.new(1), saved = 0, most = 0
  tab = open_fleet(test_fleet())
  go_to(tab, "Fleet")
  for _ in 0..60 {
    match events[rng.below(events.size)] {
      :damage => {
        saved += 1
        tab.store(:local, "fleet", texts[saved % texts.size])
      }
      :repeat_damage => tab.store(:local, "fleet", texts[saved % texts.size])
      :duplicate => tab.click(css("tbody tr:first-child [data-tip=Duplicate]"))
      :reload => tab.reload()
      :fill_storage => tab.set_storage_full(true)
      :free_storage => tab.set_storage_full(false)
      :clear_storage => for key in tab.stored_keys(:local) { tab.store(:local, key, none) }
    }

    go_to(tab, "Fleet")
    held = tab.stored_keys(:local).filter_map(key => tab.stored(:local, key))
    unreadable = Set.of(held.filter(it => json.try_decode<Fleet>(it) is none))
    offered = save_unreadable(tab)
    expect offered.size == unreadable.size and Set.of(offered) == unreadable
    most = max(most, offered.size)
  }

  expect most >= 2
}
