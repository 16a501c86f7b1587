// Which of the page's screens is showing.
pub table Screen | label: Str {
  place          | "Placement"
  template       | "Template"
}

pub var current = Screen.place

pub fn show(screen: Screen) { @current = screen }
