import test_tabs { css, open_tab, role }
import ./helpers { text }

with test_tabs

test "a first visit opens a sample whose camera passes" {
  tab = open_tab("/")
  expect tab.value("Model name") == "Panel van" and tab.is_visible("This position passes")
}

test "saved data that can't be read is reported" {
  tab = open_tab("/")
  expect text(tab, ".alert") == ""
  tab.store(:local, "fleet", "not a fleet")
  expect text(tab, ".alert").contains("can't be read, so these are the samples")
}

test "every screen fits a phone" {
  tab = open_tab("/")
  tab.resize(390, 800)
  for screen in Screen.all {
    tab.click(role(:tab, screen.label))
    expect not tab.overflows_horizontally(css("html"))
  }
}

test "clicking and typing at random breaks nothing" {
  set_time_limit(120s)
  open_tab("/").run_random_steps(80)
}
