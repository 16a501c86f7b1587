// The sentences for positions and rules, which several screens share.
import ./rules/checks { Rule }
import ./rules/geometry { Point }
import ./rules/scene { Scene }

pub fn across(x: Int) -> Text {
  if x == 0 { return "on the centerline" }
  "{x.abs()} mm {if x < 0 { "left" } else { "right" }} of center"
}

pub fn position(at: Point) -> Text { "{at.y} mm down, {across(at.x)}" }

pub fn kept(rule: Rule, scene: Scene) -> Text {
  match rule {
    :blade(i) => "Wiper {i + 1}: the blade is within pivot to tip"
    :on_glass => "Fits on the glass"
    :mirror => "Clear of the mirror"
    :area(i) => "{scene.van.areas[i].name}: clear"
    :tint => "View is clear of the tinted band"
    :wiped => "View is all on wiped glass"
    :parked => "View is clear of the parked wipers"
    :driver(i) => "{scene.van.drivers[i].name}: view is clear"
    :between => "Drivers in between: view is clear"
  }
}

pub fn broken(rule: Rule, scene: Scene) -> Text {
  match rule {
    :blade(i) => "Wiper {i + 1}: the blade is longer than pivot to tip, so check both"
    :on_glass => "Within {checks.edge_margin} mm of the glass's edge"
    :mirror => "Too close to the mirror"
    :area(i) => "{scene.van.areas[i].name}: in the way"
    :tint => "View crosses the tinted band"
    :wiped => "View leaves the wiped glass"
    :parked => "A parked wiper is in the view"
    :driver(i) if scene.eyes[i] is none =>
      "{scene.van.drivers[i].name}: eyes aren't behind the glass, so check their position"
    :driver(i) => "{scene.van.drivers[i].name}: view is blocked"
    :between => "Drivers in between: view is blocked"
  }
}

pub fn meters(millimeters: Int) -> Text { "{(F64(millimeters) / 1000.0).to_fixed(1)} m" }
