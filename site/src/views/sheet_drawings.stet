// The two drawings on a template. They're all lines, so they print well in black and white.
import ../drawing/fonts
import ../drawing/labels { Canvas }
import ../drawing/shapes { points }
import ../figures { Bar }
import ../rules/cable { Cable }
import ../rules/geometry { Point, Rect }
import ../rules/kit { Camera }
import ../rules/scene { Scene }
import ./area_marks { AreaKey, AreaLabels, AreaMarks }

// `down` is what to write beside the ruler.
pub view Overview(model_id: Int, scene: Scene, at: Point, down: Str, cable: Cable) {
  (glass, reach) = (scene.van.glass, area_marks.reach(scene.van))
  (outline, ruler) = (points(shapes.glass_outline(glass)), reach.x + 50)
  right = ruler + max(210, 25 + 44 * down.size)
  frame = Rect { left: -reach.x - 30, right, top: -50, bottom: reach.y + 40 }
  (areas, body, route) = (scene.van.areas, scene.kit.camera.body(at), cable.route)
  to_trim = List.filled_by(cable.trim_start(), i => Rect.spanning(route[i], route[i + 1]))
  unlabeled = area_marks.unlabeled_shapes(scene.van, body) + to_trim
  canvas = Canvas {
    frame: Rect { ..frame, right: ruler },
    font_size: fonts.sheet_area,
    taken: [body],
    unlabeled,
  }

  placed = labels.lay_out(areas, canvas)

  <svg
    class="overview"
    viewBox="{frame.left} {frame.top} {frame.width()} {frame.height()}"
    role="img"
    aria-label="The camera and its cable, from inside"
  >
    <clipPath id="glass-{model_id}"><polygon points={outline}/></clipPath>
    for i, wiper in scene.van.wipers key i {
      <polygon
        class="faint"
        clip-path="url(#glass-{model_id})"
        points={points(shapes.sweep_outline(wiper, glass))}
      />
    }
    <polygon class="faint" points={points(shapes.tint_outline(glass))}/>
    <polygon points={outline}/>
    if scene.van.mirror.rect() is some(rect) {
      <polygon class="mirror" points={points(shapes.corners(rect))}/>
    }
    <AreaMarks areas={areas}/>
    <path class="guide" d="M0,-40V{glass.height + 30}M{at.x},{at.y}H{ruler}M0,0H{ruler}"/>
    <path d="M{ruler - 20},0h40m-20,0V{at.y}m-20,0h40"/>
    <text x={ruler + 25} y={at.y / 2 + 22}>{down}</text>
    <polyline class="cable" points={points(route.map(bend => shapes.vertex(bend.x, bend.y)))}/>
    <polygon class="body" points={points(shapes.corners(body))}/>
    <AreaLabels placed={placed} font_size={fonts.sheet_area}/>
  </svg>
  <AreaKey areas={areas} placed={placed}/>
}

// The camera's outline at full size. The style sheet makes it 180 mm wide, so a unit is 1 mm.
pub view Cutout(camera: Camera, bar: Bar) {
  (half_width, half_height) = (F64(camera.width) / 2.0, F64(camera.height) / 2.0)

  <svg
    class="full-size"
    viewBox="-90 {-half_height - 7.0} 180 {camera.height + 23}"
    role="img"
    aria-label="The camera's outline at full size"
  >
    <rect x={-half_width} y={-half_height} width={camera.width} height={camera.height}/>
    <path class="guide" d="M{-half_width},0H{half_width}M0,{-half_height}V{half_height}"/>
    <circle cx={camera.lens_right} cy={camera.lens_down} r="4"/>
    <text x={camera.lens_right + 9} y={camera.lens_down + 4}>"lens"</text>
    <path class="cross" d="M-6,0h12M0,-6v12"/>
    <path class="arrow" d="M-2,{3.5 - half_height}l2,-3l2,3"/>
    <text y={-half_height - 2.0}>"TOP"</text>
    <path
      class="scale"
      d="M{-bar.millimeters / 2.0},{half_height + 5.0}v4m0,-2h{bar.millimeters}m0,-2v4"
    />
    <text y={half_height + 13.0}>
      "This bar must measure {bar.name}. If it doesn't, print again at 100%."
    </text>
  </svg>
}
