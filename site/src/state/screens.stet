// Which of the page's screens is showing.
pub table Screen | label: Str {
  place          | "Placement"
  template       | "Template"
  fleet          | "Fleet"
}

pub var current = Screen.place

// Whether the template screen has a sheet for every model, or just for the one that's open.
pub var has_every_sheet = false

pub fn show(screen: Screen, has_every_sheet: Bool = false) {
  @current = screen
  @has_every_sheet = has_every_sheet
}
