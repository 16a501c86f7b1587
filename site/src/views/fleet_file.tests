import random
import test_tabs { BrowserTab, css, open_tab, role, wait }
import ../helpers { enter, open_fleet, saved_fleet, test_fleet, text }
import ../rules/geometry { Point }

with test_tabs

fn choose_file(tab: BrowserTab, contents: Str) {
  tab.click(role(:tab, "Fleet"))
  tab.add_file("fleet.json", "application/json", contents.bytes)
  tab.type(css("input[type=file]"), "fleet.json")
}

test "a saved file opens in another browser, and that can be undone" {
  mine = open_fleet()
  mine.click(role(:tab, "Fleet"))
  mine.click("Save to a file")
  theirs = open_tab("/", browser: "colleague")
  choose_file(theirs, mine.downloads()[0].text())
  expect saved_fleet(theirs) == test_fleet() and text(theirs, "td .link") == "Upright | Dark"
  theirs.click("Undo")
  expect text(theirs, "td .link") == "Panel van | City van | Step van"
}

test "a file with an impossible measurement changes nothing" {
  tab = open_fleet()
  choose_file(tab, json.encode(test_fleet()).replace(`"slope":90`, `"slope":0`))
  expect text(tab, ".toast").contains("That file isn't a fleet")
    and text(tab, ".toast").contains("slope")
  expect saved_fleet(tab) == test_fleet()
}

test "a file whose position is far off the glass opens, and gets the suggested one" {
  var far = test_fleet()
  far.change_model(1, model => model.choice = Point { x: 9_000_000_000_000_000, y: 200 })
  tab = open_fleet()
  choose_file(tab, json.encode(far))
  tab.reload()
  expect text(tab, "#template-position") == "170 mm down, 175 mm left of center"
  expect text(tab, ".alert").starts_with("Your position no longer passes")
}

// The file, with each of its numbers in turn replaced by this one.
fn with_each_number(file: Str, number: Int) -> List<Text> {
  digits = ascii_set("-0123456789")
  var files = List<Text>()
  for start in 1..file.size {
    end = file.bytes.skip(start, digits)
    if file[start - 1] == ':' and end > start { files.push("{file[..start]}{number}{file[end..]}") }
  }

  files
}

test "whichever number in a file is huge, the file is refused or every screen still works" {
  set_time_limit(120s)
  var fleet = test_fleet()
  fleet.remove(2)
  fleet.change_model(1, model => model.choice = Point { x: 300, y: 250 })
  huge = each(9_000_000_000_000_000, -9_000_000_000_000_000)
  files = with_each_number(json.encode(fleet), huge)
  expect files.size >= 38
  for i, file in files {
    if json.try_decode<Fleet>(file) is none { continue }
    tab = open_tab("/", browser: "colleague {i}")
    choose_file(tab, file)
    expect tab.is_visible("Templates for 1 of 1 model")
    tab.click("Open Upright")
    expect tab.is_visible("This position passes")
    tab.click("Open the template")
    expect tab.count(css(".cutout")) == 1
  }
}

// Saves each unreadable text that the Fleet screen offers, and returns what the files hold.
fn save_unreadable(tab: BrowserTab) -> List<Text> {
  before = tab.downloads().size
  for label in tab.texts(css(".unreadable button")) { tab.click(label) }

  // Only ten downloads can begin in 1.2 s, and the rest wait their turn.
  wait(2s)
  tab.downloads()[before..].map(file => file.text())
}

test "an unreadable fleet can still be saved to a file after an edit has replaced it" {
  tab = open_tab("/")
  tab.click(role(:tab, "Fleet"))
  expect text(tab, ".unreadable") == ""

  tab.store(:local, "fleet", "not a fleet")
  tab.reload()
  enter(tab, "Slope", "50")
  tab.reload()
  expect tab.value("Slope") == "50"
  tab.click(role(:tab, "Fleet"))
  expect text(tab, ".unreadable").contains("holds a saved fleet that can't be read")
  expect save_unreadable(tab) == ["not a fleet"]
}

test "each unreadable fleet is offered, whether or not it has been replaced yet" {
  tab = open_fleet()
  for damaged in ["first", "second"] {
    tab.store(:local, "fleet", damaged)
    enter(tab, "Slope", "{40 + damaged.size}")
  }

  tab.click(role(:tab, "Fleet"))
  tab.store(:local, "fleet", "third")
  expect save_unreadable(tab).sorted() == ["first", "second", "third"]
}

type Event =
  | damage
  | repeat_damage
  | duplicate
  | reload
  | fill_storage
  | free_storage
  | clear_storage

// Damage and edits are the likeliest, so that several unreadable texts pile up.
const events = Event.all[..] + [Event.damage, :damage, :duplicate, :duplicate, :free_storage]

test "whatever happens, the Fleet screen offers just the unreadable texts that the browser holds" {
  set_time_limit(120s)
  file = json.encode(test_fleet())
  texts: List<Text> = ["", file[..100], file.replace(`"slope":90`, `"slope":0`), " é\r\n\t\"<b>\n"]
  var rng = random.new(1), saved = 0, most = 0
  tab = open_fleet()
  tab.click(role(:tab, "Fleet"))
  for _ in 0..60 {
    match events[rng.below(events.size)] {
      :damage => {
        saved += 1
        tab.store(:local, "fleet", texts[saved % texts.size])
      }
      :repeat_damage => tab.store(:local, "fleet", texts[saved % texts.size])
      :duplicate => tab.click(css("tbody tr:first-child [data-tip=Duplicate]"))
      :reload => tab.reload()
      :fill_storage => tab.set_storage_full(true)
      :free_storage => tab.set_storage_full(false)
      :clear_storage => for key in tab.stored_keys(:local) { tab.store(:local, key, none) }
    }

    tab.click(role(:tab, "Fleet"))
    held = tab.stored_keys(:local).filter_map(key => tab.stored(:local, key))
    unreadable = Set.of(held.filter(it => json.try_decode<Fleet>(it) is none))
    offered = save_unreadable(tab)
    expect offered.size == unreadable.size and Set.of(offered) == unreadable
    most = max(most, offered.size)
  }

  expect most >= 2
}
