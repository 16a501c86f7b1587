import test_tabs { BrowserTab, css, open_tab, role }
import ../helpers { enter, open_fleet, saved_fleet, test_fleet, text }
import ../rules/geometry { Point }

with test_tabs

fn choose_file(tab: BrowserTab, contents: Str) {
  tab.click(role(:tab, "Fleet"))
  tab.add_file("fleet.json", "application/json", contents.bytes)
  tab.type(css("input[type=file]"), "fleet.json")
}

test "a saved file opens in another browser, and that can be undone" {
  mine = open_fleet()
  mine.click(role(:tab, "Fleet"))
  mine.click("Save to a file")
  theirs = open_tab("/", browser: "colleague")
  choose_file(theirs, mine.downloads()[0].text())
  expect saved_fleet(theirs) == test_fleet() and text(theirs, "td .link") == "Upright | Dark"
  theirs.click("Undo")
  expect text(theirs, "td .link") == "Panel van | City van | Step van"
}

test "a file with an impossible measurement changes nothing" {
  tab = open_fleet()
  choose_file(tab, json.encode(test_fleet()).replace(`"slope":90`, `"slope":0`))
  expect text(tab, ".toast").contains("That file isn't a fleet")
    and text(tab, ".toast").contains("slope")
  expect saved_fleet(tab) == test_fleet()
}

test "a file whose position is far off the glass opens, and gets the suggested one" {
  var far = test_fleet()
  far.change_model(1, model => model.choice = Point { x: 9_000_000_000_000_000, y: 200 })
  tab = open_fleet()
  choose_file(tab, json.encode(far))
  tab.reload()
  expect text(tab, "#template-position") == "170 mm down, 175 mm left of center"
  expect text(tab, ".alert").starts_with("Your position no longer passes")
}

// The file, with each of its numbers in turn replaced by this one.
fn with_each_number(file: Str, number: Int) -> List<Text> {
  digits = ascii_set("-0123456789")
  var files = List<Text>()
  for start in 1..file.size {
    end = file.bytes.skip(start, digits)
    if file[start - 1] == ':' and end > start { files.push("{file[..start]}{number}{file[end..]}") }
  }

  files
}

test "whichever number in a file is huge, the file is refused or every screen still works" {
  set_time_limit(120s)
  var fleet = test_fleet()
  fleet.remove(2)
  fleet.change_model(1, model => model.choice = Point { x: 300, y: 250 })
  huge = each(9_000_000_000_000_000, -9_000_000_000_000_000)
  files = with_each_number(json.encode(fleet), huge)
  expect files.size >= 38
  for i, file in files {
    if json.try_decode<Fleet>(file) is none { continue }
    tab = open_tab("/", browser: "colleague {i}")
    choose_file(tab, file)
    expect tab.is_visible("Templates for 1 of 1 model")
    tab.click("Open Upright")
    expect tab.is_visible("This position passes")
    tab.click("Open the template")
    expect tab.count(css(".cutout")) == 1
  }
}

// Saves each unreadable text that the Fleet screen offers, and returns what the files hold.
fn save_unreadable(tab: BrowserTab) -> List<Text> {
  before = tab.downloads().size
  for label in tab.texts(css(".unreadable button")) { tab.click(label) }
  tab.downloads()[before..].map(file => file.text())
}

test "an unreadable fleet can still be saved to a file after an edit has replaced it" {
  tab = open_tab("/")
  tab.click(role(:tab, "Fleet"))
  expect text(tab, ".unreadable") == ""

  tab.store(:local, "fleet", "not a fleet")
  tab.reload()
  enter(tab, "Slope", "50")
  tab.reload()
  expect tab.value("Slope") == "50"
  tab.click(role(:tab, "Fleet"))
  expect text(tab, ".unreadable").contains("holds a saved fleet that can't be read")
  expect save_unreadable(tab) == ["not a fleet"]
}

type Damage = empty | cut_short | out_of_range | odd_characters
type Event = damage(Damage) | duplicate | reload | fill_storage(Bool) | clear_storage
type Events = List<Event> where it.size <= 8

fn damaged(file: Str, damage: Damage) -> Text {
  match damage {
    :empty => ""
    :cut_short => file[..100]
    :out_of_range => file.replace(`"slope":90`, `"slope":0`)
    :odd_characters => " é\r\n\t\"<b>\n"
  }
}

test "whatever happens, the Fleet screen offers just the unreadable texts that the browser holds" (
  events: Events,
) {
  set_time_limit(120s)
  tab = open_tab("/")
  tab.store(:local, "fleet", json.encode(Fleet {
    ..test_fleet(),
    models: [test_fleet().models[1]],
  }))

  tab.click(role(:tab, "Fleet"))
  for event in events {
    match event {
      :damage(damage) => tab.store(:local, "fleet", damaged(json.encode(test_fleet()), damage))
      :duplicate => tab.click(css("tbody tr:first-child [data-tip=Duplicate]"))
      :reload => tab.reload()
      :fill_storage(is_full) => tab.set_storage_full(is_full)
      :clear_storage => for key in tab.stored_keys(:local) { tab.store(:local, key, none) }
    }

    tab.click(role(:tab, "Fleet"))
    held = tab.stored_keys(:local).filter_map(key => tab.stored(:local, key))
    unreadable = Set.of(held.filter(saved => json.try_decode<Fleet>(saved) is none))
    offered = save_unreadable(tab)
    expect offered.size == unreadable.size and Set.of(offered) == unreadable
  }
}
