// The keep-out areas, as they're drawn on the windshield and on a sheet. The kinds differ in their
// lines as well as their colors, so that they can be told apart in black and white.
import ../drawing/shapes { points }
import ../rules/areas { Area }
import ../rules/geometry { Point, Rect }
import ../rules/van { Van }

// An area may lie off the glass, so a drawing is widened until it has each one's middle and name.
pub fn reach(van: Van) -> Point {
  Point {
    x: max(van.glass.widest() / 2, van.areas.map(area => area.across.abs()).max() else 0),
    y: max(van.glass.height, van.areas.map(name_drop).max() else 0),
  }
}

// `frame` is all that's drawn. The names go last, so that no area covers another's.
pub view AreaMarks(areas: [Area], frame: Rect, failing: [Bool] = []) {
  for i, area in areas key i {
    <polygon
      class="area {area.kind.name}"
      class.failing={failing.get(i) == true}
      points={points(shapes.corners(area.rect()))}
    />
  }
  for i, area in areas key i {
    <text
      class="area-name"
      class.failing={failing.get(i) == true}
      x={area.across}
      y={name_drop(area)}
      text-anchor={anchor(area.across, frame)}
    >
      {area.name}
    </text>
  }
}

// A name would hide a small area, so it goes just below one.
fn name_drop(area: Area) -> Int {
  if area.height < 100 { area.rect().bottom + 26 } else { area.down }
}

// Near a side of the frame, a name runs inward so that it isn't cut off.
fn anchor(x: Int, frame: Rect) -> Literal {
  if x < frame.left + frame.width() / 8 { return "start" }
  if x > frame.right - frame.width() / 8 { "end" } else { "middle" }
}
