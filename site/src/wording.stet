// The sentences for positions and rules, which several screens share.
import ./rules/checks { Rule }
import ./rules/geometry { Point }
import ./rules/inches { per_inch }
import ./rules/scene { Scene }

pub fn across(x: Int) -> Text { to_side(x, "{x.abs()} mm") }

pub fn to_side(x: Int, distance: Str) -> Text {
  if x == 0 { return "on the centerline" }
  "{distance} {if x < 0 { "left" } else { "right" }} of center"
}

pub fn position(at: Point) -> Text { "{at.y} mm down, {across(at.x)}" }

pub fn kept(rule: Rule, scene: Scene) -> Text {
  match rule {
    :blade(i) => "Wiper {i + 1}: the blade is within pivot to tip"
    :on_glass => "Fits on the glass"
    :mirror => "Clear of the mirror"
    :area(i) => "{scene.van.areas[i].name}: clear"
    :tint => "View is clear of the tinted band"
    :wiped => "View is all on wiped glass"
    :parked => "View is clear of the parked wipers"
    :driver(i) => "{scene.van.drivers[i].name}: view is clear"
    :between => "Drivers in between: view is clear"
  }
}

pub fn broken(rule: Rule, scene: Scene) -> Text {
  match rule {
    :blade(i) => "Wiper {i + 1}: the blade is longer than pivot to tip, so check both"
    :on_glass => "Within {checks.edge_margin} mm of the glass's edge"
    :mirror => "Too close to the mirror"
    :area(i) => "{scene.van.areas[i].name}: in the way"
    :tint => "View crosses the tinted band"
    :wiped => "View leaves the wiped glass"
    :parked => "A parked wiper is in the view"
    :driver(i) if scene.eyes[i] is none =>
      "{scene.van.drivers[i].name}: eyes aren't behind the glass, so check their position"
    :driver(i) => "{scene.van.drivers[i].name}: view is blocked"
    :between => "Drivers in between: view is blocked"
  }
}

pub fn meters(millimeters: Int) -> Text { "{(F64(millimeters) / 1000.0).to_fixed(1)} m" }

const fractions: List<Text> = ["0", "1/8", "1/4", "3/8", "1/2", "5/8", "3/4", "7/8"]

// A number of inches, as a tape reads.
pub fn mixed_number(eighths: Size) -> Text {
  (whole, rest) = (eighths / per_inch, eighths % per_inch)
  if whole == 0 { return fractions[rest] }
  if rest == 0 { "{whole}" } else { "{whole} {fractions[rest]}" }
}

pub fn in_inches(eighths: Size) -> Text { "{mixed_number(eighths)} in" }

pub fn in_feet(eighths: Size) -> Text {
  (feet, rest) = (eighths / (12 * per_inch), eighths % (12 * per_inch))
  if feet == 0 { return in_inches(rest) }
  if rest == 0 { "{feet} ft" } else { "{feet} ft {in_inches(rest)}" }
}

test in_inches {
  0  => "0 in"
  3  => "3/8 in"
  36 => "4 1/2 in"
  40 => "5 in"
  63 => "7 7/8 in"
}

expect List.filled_by(6, i => mixed_number(9 + i)).join(", ")
  == "1 1/8, 1 1/4, 1 3/8, 1 1/2, 1 5/8, 1 3/4"

test in_feet {
  48  => "6 in"
  912 => "9 ft 6 in"
  960 => "10 ft"
}
