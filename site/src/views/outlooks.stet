// What the camera sees, and what each driver sees of it.
import ../drawing/perspective { Span, panorama, photo }
import ../drawing/shapes { points }
import ../drawing/viewpoint { Viewpoint, radians }
import ../rules/checks { Rule }
import ../rules/van { Driver }
import ../state/garage
import ../state/placement
import ./street { Street }

live glass = garage.van.glass
live camera = garage.kit.camera

// A no-mount zone is only a rule, so there's nothing of it to see.
live visible_areas = garage.van.areas.filter(area => area.kind.bars_view)

fn keeps(rule: Rule) -> Bool { checks.keeps(placement.scene, placement.position, rule) }

pub view Outlooks() {
  <div class="outlooks">
    <LensOutlook/>
    for i, driver in garage.van.drivers key i { <DriverOutlook i={i} driver={driver}/> }
  </div>
}

view LensOutlook() {
  field = @camera.required_view
  lens = Viewpoint.of_lens(@camera, placement.position, @glass)

  // The picture is zoomed so that the required view fills most of it.
  spread = max(radians(field.side).tan() / 55.0, radians(max(field.up, field.down)).tan() / 34.0)
  zoom = 1.0 / (spread * perspective.focal_length)

  is_clear = keeps(:wiped)
    and keeps(:tint)
    and keeps(:parked)
    and @visible_areas.all(
      area => checks.view_avoids_area(placement.scene, placement.position, area)
    )

  <figure id="lens-outlook" class.failing={not is_clear}>
    <svg viewBox="-70 -45 140 90" role="img" aria-label="The camera's picture">
      <clipPath id="lens-glass">
        <polygon
          transform="scale({zoom})"
          points={points(photo(shapes.glass_outline(@glass), lens))}
        />
      </clipPath>
      <clipPath id="lens-wiped">
        for i, wiper in garage.van.wipers key i {
          <polygon
            transform="scale({zoom})"
            points={points(photo(shapes.sweep_outline(wiper, @glass), lens))}
          />
        }
      </clipPath>
      <g clip-path="url(#lens-glass)">
        <Street/>
        <rect class="dirt" x="-70" y="-45" width="140" height="90"/>
        <g clip-path="url(#lens-wiped)"><Street/></g>
      </g>
      <g transform="scale({zoom})">
        <polygon class="tint" points={points(photo(shapes.tint_outline(@glass), lens))}/>
        for i, area in @visible_areas key i {
          <polygon
            class="area {area.kind.name}"
            points={points(photo(shapes.corners(area.rect()), lens))}
          />
        }
        if garage.van.mirror.rect() is some(rect) {
          <polygon class="mirror" points={points(photo(shapes.corners(rect), lens))}/>
        }
        for i, wiper in garage.van.wipers key i {
          (pivot, _, tip) = shapes.resting_arm(wiper, @glass)
          <polygon class="arm" points={points(photo([pivot, tip], lens))}/>
        }
        <polygon class="required" points={points(photo(lens.footprint(field), lens))}/>
      </g>
    </svg>
    <figcaption>
      <b>"The camera"</b>"Needs clean, untinted glass inside the yellow frame."
    </figcaption>
  </figure>
}

view DriverOutlook(i: Size, driver: Driver) {
  eye = Viewpoint.of_driver(driver, @glass)
  (across, up) = perspective.hidden_angles(@camera, placement.position, eye)
  frame = shapes.view_box(panorama(shapes.glass_outline(@glass), eye), 140.0 / 90.0)

  <figure class="driver-{i % 5}" class.failing={not keeps(:driver(i))}>
    <svg viewBox={frame} role="img" aria-label="{driver.name}'s view">
      if driver.looks_through(@glass) { <Cab eye={eye}/> }
    </svg>
    <figcaption>
      <b>{driver.name}</b>
      if driver.looks_through(@glass) {
        <span>
          "Loses "
          <bdi class="range">"{describe(across, "left", "right")},"</bdi>
          " "
          <bdi class="range">"{describe(up, "down", "up")}."</bdi>
        </span>
      } else {
        <span>"These eyes don't look through the glass."</span>
      }
    </figcaption>
  </figure>
}

view Cab(eye: Viewpoint) {
  opening = points(panorama(shapes.glass_outline(@glass), eye))

  <Street/>
  <polygon class="tint" points={points(panorama(shapes.tint_outline(@glass), eye))}/>
  for i, area in @visible_areas key i {
    <polygon
      class="area {area.kind.name}"
      points={points(panorama(shapes.corners(area.rect()), eye))}
    />
  }
  <polygon class="protected" points={points(perspective.field_outline(garage.kit.driver_view))}/>
  <path class="cab" d="M-200,-200h400v400h-400zM{opening}z"/>
  if garage.van.mirror.rect() is some(rect) {
    <polygon class="mirror" points={points(panorama(shapes.corners(rect), eye))}/>
  }
  <polygon class="body" points={points(panorama(eye.shadow(@camera, placement.position), eye))}/>
}

fn describe(span: Span, negative: Str, positive: Str) -> Text {
  if span.least >= 0 { return "{span.least}–{span.most}° {positive}" }
  if span.most <= 0 { return "{-span.most}–{-span.least}° {negative}" }
  "{-span.least}° {negative} to {span.most}° {positive}"
}
