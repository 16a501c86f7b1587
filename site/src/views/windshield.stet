// The main drawing, which shows the windshield from inside the cab.
import ../drawing/fonts
import ../drawing/labels { Canvas }
import ../drawing/shapes { points }
import ../drawing/viewpoint { Viewpoint }
import ../rules/areas { AreaKind }
import ../rules/checks
import ../rules/geometry { Point, Rect }
import ../rules/van { Driver }
import ../state/dragging
import ../state/garage
import ../state/placement
import ./area_marks { AreaKey, AreaLabels, AreaMarks }

live glass = garage.van.glass

// The part of the glass's plane that's drawn. It takes in the wipers' pivots and the areas'
// middles.
live frame = {
  reach = area_marks.reach(garage.van)
  half = max(reach.x, garage.van.wipers.map(wiper => wiper.across.abs()).max() else 0) + 50
  drop = garage.van.wipers.map(wiper => max(wiper.drop, 0)).max() else 0
  Rect { left: -half, right: half, top: -50, bottom: max(reach.y, @glass.height + drop) + 40 }
}

live failing_areas = List.filled_by(
  garage.van.areas.size,
  i => not checks.keeps(placement.scene, placement.position, :area(i)),
)

live area_labels = {
  taken = garage.van.drivers
    .filter(driver => driver.looks_through(@glass))
    .map(driver => labels.text_box(driver.name, name_place(driver), fonts.windshield_driver))

  // The labels stay still while the camera is only being tried somewhere.
  unlabeled = area_marks.unlabeled_shapes(garage.van, garage.kit.camera.body(placement.resting))
  labels.lay_out(garage.van.areas, Canvas {
    frame: @frame,
    font_size: fonts.windshield_area,
    taken,
    unlabeled,
  })
}

// The middle of a driver's name, which is just inside the top of the protected view.
fn name_place(driver: Driver) -> Point {
  top = Viewpoint.of_driver(driver, @glass).footprint(garage.kit.driver_view)[0].y
  Point { x: driver.across, y: top.round().to_int_clamped() + 23 }
}

live workable_path = shapes.squares_path(placement.survey.workable)

fn under(pointer: PointerEvent) -> Point {
  scale = F64(@frame.width()) / max(pointer.width, 1.0)
  Point {
    x: @frame.left + (pointer.x * scale).round().to_int_clamped(),
    y: @frame.top + (pointer.y * scale).round().to_int_clamped(),
  }
}

pub view Windshield() {
  <figure class="windshield">
    <p id="drag-hint">
      <b>"Drag the camera,"</b>" or use the arrow keys. This is the view from inside the cab."
    </p>
    <svg
      id="windshield"
      viewBox="{@frame.left} {@frame.top} {@frame.width()} {@frame.height()}"
      class.dragging={dragging.is_dragging}
      role="application"
      tabindex="0"
      aria-label="Camera position"
      aria-describedby="drag-hint"
      on.pointerdown={if event.button == 0 { dragging.begin(event.id, under(event)) }}
      on.pointermove={dragging.follow(event.id, under(event))}
      on.pointerup={dragging.finish(event.id)}
      on.pointercancel={dragging.cancel()}
      on.keydown={dragging.press(event)}
    >
      <clipPath id="glass"><polygon points={points(shapes.glass_outline(@glass))}/></clipPath>
      <polygon class="glass" points={points(shapes.glass_outline(@glass))}/>
      <g clip-path="url(#glass)">
        <Surface/>
        <Sightlines/>
      </g>
      <WipersAndMirror/>
      <AreaMarks areas={garage.van.areas} failing={@failing_areas}/>
      <TemplateMark/>
      <CameraMark/>
      <AreaLabels placed={@area_labels} font_size={fonts.windshield_area} failing={@failing_areas}/>
    </svg>
    <AreaKey areas={garage.van.areas} placed={@area_labels}/>
    <Legend/>
  </figure>
}

view Surface() {
  for i, wiper in garage.van.wipers key i {
    <polygon class="wiped" points={points(shapes.sweep_outline(wiper, @glass))}/>
  }
  <polygon class="tint" points={points(shapes.tint_outline(@glass))}/>
  <path class="workable" d={@workable_path}/>
  <line class="centerline" x1="0" y1="0" x2="0" y2={@glass.height}/>
}

view Sightlines() {
  <g class="between">
    for i, line in placement.scene.lines key i {
      <polygon points={points(viewpoint.footprint_along(line, garage.kit.driver_view, @glass))}/>
    }
  </g>
  for i, driver in garage.van.drivers key i {
    if not driver.looks_through(@glass) { continue }
    eye = Viewpoint.of_driver(driver, @glass)
    (protected, name) = (eye.footprint(garage.kit.driver_view), name_place(driver))
    <g class="driver-{i % 5}">
      <polygon class="protected" points={points(protected)}/>
      <text x={name.x} y={name.y} font-size={fonts.windshield_driver}>{driver.name}</text>
      <polygon class="shadow" points={points(eye.shadow(garage.kit.camera, placement.position))}/>
    </g>
  }
}

view WipersAndMirror() {
  for i, wiper in garage.van.wipers key i {
    (pivot, heel, tip) = shapes.resting_arm(wiper, @glass)
    <polyline class="arm" points={points([pivot, tip])}/>
    <polyline class="arm blade" points={points([heel, tip])}/>
    <circle class="pivot" cx={pivot.x} cy={pivot.y} r="16"/>
  }
  if garage.van.mirror.rect() is some(rect) {
    <rect
      class="mirror"
      x={rect.left}
      y={rect.top}
      width={rect.width()}
      height={rect.height()}
      rx="16"
    />
  }
}

// While the camera is being tried elsewhere, an outline stays where the template has it.
view TemplateMark() {
  at = placement.template_position else return

  if at == placement.position { return }
  <polygon class="template" points={points(shapes.corners(garage.kit.camera.body(at)))}/>
}

view CameraMark() {
  (camera, at) = (garage.kit.camera, placement.position)
  (body, lens) = (camera.body(at), Viewpoint.of_lens(camera, at, @glass))

  <g class="camera" class.failing={not placement.passes}>
    <rect
      class="body"
      x={body.left}
      y={body.top}
      width={body.width()}
      height={body.height()}
      rx="6"
    />
    <polygon class="view" points={points(lens.footprint(camera.required_view))}/>
    <circle class="lens" cx={lens.over.x} cy={lens.over.y} r="11"/>
  </g>
}

view Legend() {
  <figcaption>
    <span><i class="workable"></i>"Workable area, for the camera's middle"</span>
    <span><i class="view"></i>"Camera's view"</span>
    <span><i class="wiped"></i>"Wiped"</span>
    <span><i class="tint"></i>"Tinted"</span>
    <span><i class="protected"></i>"A driver's protected view"</span>
    if not placement.scene.lines.is_empty() {
      <span><i class="between"></i>"Protected for the drivers in between"</span>
    }
    <span><i class="shadow"></i>"Hidden from a driver"</span>
    for kind in AreaKind.all {
      if garage.van.areas.any(area => area.kind == kind) {
        <span><i class="{kind.name}"></i>{kind.label}</span>
      }
    }
  </figcaption>
}
