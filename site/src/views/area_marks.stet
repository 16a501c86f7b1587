// The keep-out areas, as they're drawn on the windshield and on a sheet. The kinds differ in their
// lines as well as their colors, so that they can be told apart in black and white.
import ../drawing/labels { Label, name_drop, tip_radius }
import ../drawing/shapes { points }
import ../rules/areas { Area }
import ../rules/geometry { Point, Rect }
import ../rules/van { Van }

// An area may lie off the glass, so a drawing is widened until it has each one's middle and name.
pub fn reach(van: Van) -> Point {
  Point {
    x: max(van.glass.widest() / 2, van.areas.map(area => area.across.abs()).max() else 0),
    y: max(van.glass.height, van.areas.map(name_drop).max() else 0),
  }
}

// The things in a drawing that an area's label mustn't seem to name.
pub fn unlabeled_shapes(van: Van, camera_body: Rect) -> List<Rect> {
  if van.mirror.rect() is some(mirror) { [mirror, camera_body] } else { [camera_body] }
}

pub view AreaMarks(areas: [Area], failing: [Bool] = []) {
  for i, area in areas key i {
    <polygon
      class="area {area.kind.name}"
      class.failing={failing.get(i) == true}
      points={points(shapes.corners(area.rect()))}
    />
  }
}

// These go last in a drawing, so that nothing covers them. Their lines go under all of them.
pub view AreaLabels(placed: [Label], font_size: Size, failing: [Bool] = []) {
  for label in placed {
    (from, some(to)) = (label.at(), label.tip) else continue
    line = "M{from.x},{from.y}L{to.x},{to.y}"

    // The line is dark, and so are the trim and the camera.
    <path class="halo" d={line}/>
    <path class="leader" d={line}/>
    <circle class="tip" cx={to.x} cy={to.y} r={tip_radius(font_size)}/>
  }
  for label in placed {
    at = label.at()
    if label.is_number {
      <ellipse
        class="disc"
        cx={at.x}
        cy={at.y}
        rx={label.box.width() / 2}
        ry={label.box.height() / 2}
      />
    }
    <text
      class="area-name"
      class.failing={failing.get(label.area) == true}
      x={at.x}
      y={at.y}
      font-size={font_size}
      text-anchor={label.anchor.name}
    >
      {label.text}
    </text>
  }
}

// Names the areas that a drawing only numbers.
pub view AreaKey(areas: [Area], placed: [Label]) {
  numbered = placed.filter(label => label.is_number)

  if numbered.is_empty() { return }
  <ul class="area-key" aria-label="Numbered areas">
    for label in numbered { <li><b>{label.text}</b>" {areas[label.area].name}"</li> }
  </ul>
}
