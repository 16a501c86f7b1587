import test_tabs { css }
import ../helpers { drawing, open_fleet, text }

with test_tabs

test "a position that passes has a line for each rule and each driver" {
  tab = open_fleet()
  expect tab.texts(css("#checks .kept")) == [
    "Fits on the glass", "Clear of the mirror", "View is clear of the tinted band",
    "View is all on wiped glass", "Short: view is clear", "Tall: view is clear",
  ]
}

test "a position that breaks one rule fails, and names just that rule" {
  // The camera starts 170 mm down and 175 mm left, and each of these keys moves it 50 mm.
  (right, down, expected) = each(
    (1, 0, "Too close to the mirror"),
    (0, 5, "Tall: view is blocked"),
    (7, 13, "Short: view is blocked"),
    (14, 1, "View leaves the wiped glass"),
    (14, 16, "Within 20 mm of the glass's edge"),
  )

  tab = open_fleet()
  for _ in 0..right { tab.press_in(drawing, "shift+right") }
  for _ in 0..down { tab.press_in(drawing, "shift+down") }
  expect tab.is_visible("This position fails") and text(tab, "#checks .broken") == expected
}
