// What must never happen to the people who rely on a template. These claims start from the
// measurements as they were entered, so they'd fail if a driver or a wiper got lost on the way.
import ./areas { Area }
import ./between { Line }
import ./cable { Cable }
import ./cable_requirements { is_filmed, is_on_stretch, is_on_trim, is_seen, is_seen_from }
import ./cone { Cone, footprint_limit }
import ./geometry { Angle, Point, ratio_scale }
import ./glass { Glass }
import ./obstacles { Fraction, Obstacle }
import ./parked { Arm }
import ./plan { Plan }
import ./requirements
import ./scene { Scene }
import ./tape
import ./van { Eye, Mirror, Van }
import ./wipers { Wiper }

// No listed driver has any part of a camera in their protected view.
pub proof fn no_driver_is_blocked(plan: Plan, at: Point, i: Size, part: Point, depth: Size) {
  spec van = plan.model.van
  spec kit = plan.scene.kit

  require plan.outcome == :template(at) and i < van.drivers.size
  require 2 * (part.x - at.x).abs() <= kit.camera.width
    and 2 * (part.y - at.y).abs() <= kit.camera.height
  require depth <= kit.camera.depth

  spec eye = van.drivers[i].eye(van.glass)
  claim van.drivers[i].looks_through(van.glass)
  claim not Cone(kit.driver_view, van.glass.slope)
    .sees(part.x - eye.over.x, part.y - eye.over.y, depth - eye.inward)

  prove requirements.spares_driver(plan.scene, at, i)
  prove plan.scene.eyes[i] == some(eye)
  prove requirements.is_near_body(plan.scene, at, 0, part.x, part.y)
}

// Someone whose eyes are `share` parts in `whole` of the way from one listed driver's to another's.
// `eye` is that place in whole millimeters, each of which may be rounded up or down.
pub data Middling { first: Size, second: Size, share: Size, whole: Size, eye: Eye }

spec fn Middling.sits_in(self, van: Van) -> Bool {
  if @first == @second or max(@first, @second) >= van.drivers.size { return false }
  (from, to) = (van.drivers[@first].exact_eye(van.glass), van.drivers[@second].exact_eye(van.glass))
  Line { from, to }.passes_near(@eye, @share, @whole)
}

// Once a position passes, every driver looks through the glass, so each two of them have a line.
proof fn is_on_a_line(scene: Scene, at: Point, someone: Middling) {
  require requirements.passes(scene, at) and someone.sits_in(scene.van)
  claim any line in scene.lines { line.has(someone.eye) }

  Middling { first, second, share, whole, eye } = someone
  van = scene.van
  prove scene.eyes[first] is not none and scene.eyes[second] is not none
  (from, to) = (van.drivers[first].exact_eye(van.glass), van.drivers[second].exact_eye(van.glass))
  if first < second {
    between.has_every_eye(Line { from, to }, eye, share, whole)
    prove between.line_between(van, first, second) == some(Line { from, to })
  } else {
    // The scene's line runs the other way.
    back = Line { from: to, to: from }
    between.runs_both_ways(Line { from, to }, eye, share, whole)
    between.has_every_eye(back, eye, whole - share, whole)
    prove back.joins_drivers(van)
  }
}

// Nobody between two listed drivers has any part of a camera in their protected view.
pub proof fn nobody_in_between_is_blocked(
  plan: Plan,
  at: Point,
  someone: Middling,
  part: Point,
  depth: Size,
) {
  spec van = plan.model.van
  spec kit = plan.scene.kit
  spec eye = someone.eye

  require plan.outcome == :template(at) and someone.sits_in(van)
  require 2 * (part.x - at.x).abs() <= kit.camera.width
    and 2 * (part.y - at.y).abs() <= kit.camera.height
  require depth <= kit.camera.depth

  claim not Cone(kit.driver_view, van.glass.slope)
    .sees(part.x - eye.over.x, part.y - eye.over.y, depth - eye.inward)

  is_on_a_line(plan.scene, at, someone)
  prove requirements.spares_eye(plan.scene, at, eye)
  prove requirements.is_near_body(plan.scene, at, 0, part.x, part.y)
}

// No cable crosses a listed driver's protected view on its way to the trim, without a warning.
pub proof fn no_cable_hangs_unannounced(
  plan: Plan,
  at: Point,
  i: Size,
  stretch: Size,
  part: Point,
) {
  spec van = plan.model.van

  require plan.outcome == :template(at) and i < van.drivers.size

  spec eye = van.drivers[i].eye(van.glass)
  claim if plan.cable() returns some(wire)
      and not wire.is_in_view
      and hangs_at(wire, van.glass, stretch, part) {
    not Cone(plan.scene.kit.driver_view, van.glass.slope)
      .sees(part.x - eye.over.x, part.y - eye.over.y, -eye.inward)
  }

  prove requirements.spares_driver(plan.scene, at, i)
  prove plan.scene.eyes[i] == some(eye)
  prove every from: Point, to: Point {
    if is_on_stretch(part.x, part.y, from, to)
        and plan.scene.driver_cone.sees(part.x - eye.over.x, part.y - eye.over.y, -eye.inward) {
      is_seen(plan.scene, from, to)
    }
  } by {
    prove is_seen_from(eye, plan.scene, from, to)
  }
}

// Nor does one cross the view of anyone between two listed drivers.
pub proof fn no_cable_hangs_in_between_unannounced(
  plan: Plan,
  at: Point,
  someone: Middling,
  stretch: Size,
  part: Point,
) {
  spec van = plan.model.van
  spec eye = someone.eye

  require plan.outcome == :template(at) and someone.sits_in(van)

  claim if plan.cable() returns some(wire)
      and not wire.is_in_view
      and hangs_at(wire, van.glass, stretch, part) {
    not Cone(plan.scene.kit.driver_view, van.glass.slope)
      .sees(part.x - eye.over.x, part.y - eye.over.y, -eye.inward)
  }

  is_on_a_line(plan.scene, at, someone)
  prove every from: Point, to: Point {
    if is_on_stretch(part.x, part.y, from, to)
        and plan.scene.driver_cone.sees(part.x - eye.over.x, part.y - eye.over.y, -eye.inward) {
      is_seen(plan.scene, from, to)
    }
  } by {
    prove is_seen_from(eye, plan.scene, from, to)
  }
}

// No camera films its own cable without a warning. The cable begins at the body's edge.
pub proof fn no_cable_is_filmed_unannounced(
  plan: Plan,
  at: Point,
  stretch: Size,
  part: Point,
  from_lens: Point,
) {
  spec glass = plan.model.van.glass
  spec camera = plan.scene.kit.camera

  require plan.outcome == :template(at)
  require 2 * (part.x - at.x).abs() > camera.width + 1
    or 2 * (part.y - at.y).abs() > camera.height + 1
  require part.x == at.x + camera.lens_right + from_lens.x
    and part.y == at.y + camera.lens_down + from_lens.y
  require Cone(camera.required_view, glass.slope).sees(from_lens.x, from_lens.y, -camera.lens_gap)

  claim if plan.cable() returns some(wire) and hangs_at(wire, glass, stretch, part) {
    wire.is_in_picture
  }

  whole_view_is_followed(plan.scene, at, from_lens)
  prove not requirements.is_near_body(plan.scene, at, 0, part.x, part.y)
  prove every from: Point, to: Point {
    if is_on_stretch(part.x, part.y, from, to) { is_filmed(plan.scene, at, from, to) }
  }
}

// A place on a stretch of the cable, which is `share` parts in `whole` of the way along it.
pub data Along { stretch: Size, share: Size, whole: Size } where share <= whole and whole > 0

// No cable comes within 10 mm of the mirror or a fitting on its way to the trim, without a warning.
pub proof fn no_cable_is_snagged_unannounced(plan: Plan, at: Point, place: Along, spot: Point) {
  spec van = plan.model.van

  require plan.outcome == :template(at)
  require covers(van.mirror, spot.x, spot.y)
    or any area in van.areas { area.kind == :fitting and takes_in(area, spot.x, spot.y) }

  claim if plan.cable() returns some(wire) and hangs_near(wire, van.glass, place, spot) {
    not wire.too_near.is_empty()
  }

  // A stretch that's near the spot is near the obstacle that has it, which the cable then names.
  spot_is_in_an_obstacle(van, spot)
  prove every obstacle: Obstacle, from: Point, to: Point {
    if obstacle.rect.has(spot.x, spot.y) and passes_near(from, to, place, spot) {
      obstacle.crowds(from, to)
    }
  } by {
    spot_is_crowded(obstacle, spot, from, to, place)
  }
}

proof fn spot_is_in_an_obstacle(van: Van, spot: Point) {
  require covers(van.mirror, spot.x, spot.y)
    or any area in van.areas { area.kind == :fitting and takes_in(area, spot.x, spot.y) }
  claim any obstacle: Obstacle { obstacle.is_in(van) and obstacle.rect.has(spot.x, spot.y) }

  if van.areas.first_where(area => area.kind == :fitting and takes_in(area, spot.x, spot.y))
      is some(area) {
    prove Obstacle { fitting: area.name, rect: area.rect() }.is_in(van)
  } else if van.mirror.rect() is some(rect) {
    prove Obstacle { fitting: none, rect }.is_in(van)
  }
}

proof fn spot_is_crowded(obstacle: Obstacle, spot: Point, from: Point, to: Point, place: Along) {
  require obstacle.rect.has(spot.x, spot.y) and passes_near(from, to, place, spot)
  claim obstacle.crowds(from, to)

  prove obstacle.crowds_at(from, to, Fraction { share: place.share, whole: place.whole })
}

// Whether this place is on open glass, and is less than 10 mm from a spot, both across and down.
spec fn hangs_near(wire: Cable, glass: Glass, place: Along, spot: Point) -> Bool {
  if place.stretch + 1 >= wire.route.size { return false }
  (from, to) = (wire.route[place.stretch], wire.route[place.stretch + 1])
  not is_on_trim(glass, from, to) and passes_near(from, to, place, spot)
}

spec fn passes_near(from: Point, to: Point, place: Along, spot: Point) -> Bool {
  opaque
  (share, whole) = (place.share, place.whole)
  ((from.x - spot.x) * whole + (to.x - from.x) * share).abs() < 10 * whole
    and ((from.y - spot.y) * whole + (to.y - from.y) * share).abs() < 10 * whole
}

// Whether a stretch of the cable is on open glass, and passes this point.
spec fn hangs_at(wire: Cable, glass: Glass, stretch: Size, part: Point) -> Bool {
  stretch + 1 < wire.route.size
    and not is_on_trim(glass, wire.route[stretch], wire.route[stretch + 1])
    and is_on_stretch(part.x, part.y, wire.route[stretch], wire.route[stretch + 1])
}

// An installer who measures in inches, and keeps within the sheet's room for error, never sticks a
// camera where it fails. `stuck` is where it ends up, in micrometers, of which an eighth has 3,175.
// `near` is that place in whole millimeters, each of which may be rounded up or down.
pub proof fn no_tape_misleads(plan: Plan, at: Point, stuck: Point, near: Point) {
  require plan.outcome == :template(at)
  require (1000 * near.x - stuck.x).abs() < 1000 and (1000 * near.y - stuck.y).abs() < 1000

  claim if tape.mark_for(plan.scene, at) returns some(mark)
      and tape.spare_eighths(plan.scene, mark) returns room
      and (stuck.x - 3175 * mark.across).abs() <= 3175 * room
      and (stuck.y - 3175 * mark.down).abs() <= 3175 * room {
    requirements.passes(plan.scene, near)
  }
}

// No camera is stuck on the mirror, or over the edge of the glass.
pub proof fn every_camera_fits(plan: Plan, at: Point, part: Point) {
  spec camera = plan.scene.kit.camera

  require plan.outcome == :template(at)
  require 2 * (part.x - at.x).abs() <= camera.width and 2 * (part.y - at.y).abs() <= camera.height

  claim plan.model.van.glass.has(part.x, part.y)
  claim not covers(plan.model.van.mirror, part.x, part.y)

  prove requirements.is_near_body(plan.scene, at, 10, part.x, part.y)
}

// No camera has to film through trim, tint, dirt or the mirror, however far its view reaches.
pub proof fn no_camera_is_blinded(plan: Plan, at: Point, right: Int, down: Int) {
  spec van = plan.model.van
  spec camera = plan.scene.kit.camera

  require plan.outcome == :template(at)
  require Cone(camera.required_view, van.glass.slope).sees(right, down, -camera.lens_gap)

  spec x = at.x + camera.lens_right + right
  spec y = at.y + camera.lens_down + down
  claim van.glass.has(x, y) and (van.glass.tint == 0 or y > van.glass.tint)
  claim any wiper in van.wipers { wiper.sweep(van.glass).has(x, y) }
  claim not covers(van.mirror, x, y)

  whole_view_is_followed(plan.scene, at, Point { x: right, y: down })

  // So this is one of the points that were checked.
  prove requirements.is_required(plan.scene, right, down)
  point_is_clear(plan.scene, at, right, down)

  // The sweep that clears it belongs to one of the van's wipers.
  if plan.scene.sweeps.find_where(sweep => sweep.has(x, y)) is some(i) {
    prove van.wipers[i].sweep(van.glass) == plan.scene.sweeps[i]
  }
}

// No camera is within an area's "Keep clear by". `part` is in the body, and `spot` is in the area.
pub proof fn no_camera_crowds_an_area(plan: Plan, at: Point, i: Size, part: Point, spot: Point) {
  spec areas = plan.model.van.areas
  spec camera = plan.scene.kit.camera

  require plan.outcome == :template(at) and i < areas.size and takes_in(areas[i], spot.x, spot.y)
  require 2 * (part.x - at.x).abs() <= camera.width and 2 * (part.y - at.y).abs() <= camera.height

  claim max((spot.x - part.x).abs(), (spot.y - part.y).abs()) > areas[i].margin

  prove requirements.is_clear_of_area(plan.scene, at, i)
  prove requirements.body_avoids_area(plan.scene, at, areas[i])
}

// No camera has a fitting or a sticker in its required view, however far that reaches.
pub proof fn no_camera_films_an_area(plan: Plan, at: Point, i: Size, from_lens: Point) {
  spec van = plan.model.van
  spec camera = plan.scene.kit.camera

  require plan.outcome == :template(at) and i < van.areas.size
  require van.areas[i].kind is :fitting | :sticker
  require Cone(camera.required_view, van.glass.slope)
    .sees(from_lens.x, from_lens.y, -camera.lens_gap)

  spec x = at.x + camera.lens_right + from_lens.x
  spec y = at.y + camera.lens_down + from_lens.y
  claim not takes_in(van.areas[i], x, y)

  whole_view_is_followed(plan.scene, at, from_lens)
  prove requirements.is_required(plan.scene, from_lens.x, from_lens.y)
  prove requirements.is_clear_of_area(plan.scene, at, i)
  prove requirements.view_avoids_area(plan.scene, at, van.areas[i])
  prove not requirements.is_in_area(van.areas[i], x, y)
}

spec fn takes_in(area: Area, x: Int, y: Int) -> Bool {
  2 * (x - area.across).abs() <= area.width and 2 * (y - area.down).abs() <= area.height
}

// No camera has a parked wiper within 10 mm of its view.
pub proof fn no_camera_films_a_parked_wiper(
  plan: Plan,
  at: Point,
  i: Size,
  out: Size,
  from_lens: Point,
) {
  spec van = plan.model.van
  spec camera = plan.scene.kit.camera

  require plan.outcome == :template(at) and i < van.wipers.size and out <= van.wipers[i].reach
  require Cone(camera.required_view, van.glass.slope)
    .sees(from_lens.x, from_lens.y, -camera.lens_gap)

  spec x = at.x + camera.lens_right + from_lens.x
  spec y = at.y + camera.lens_down + from_lens.y
  claim is_clear_of(van.wipers[i], van.glass, out, x, y)

  whole_view_is_followed(plan.scene, at, from_lens)
  prove requirements.is_required(plan.scene, from_lens.x, from_lens.y)
  arm = plan.scene.arms[i]
  prove arm.stands_for(van.wipers[i], van.glass)
  prove requirements.view_avoids_arm(plan.scene, at, arm)
  prove not arm.is_near(x, y, 10)
  arm_is_the_wiper(arm, van.wipers[i], van.glass, out, x, y)
}

proof fn arm_is_the_wiper(arm: Arm, wiper: Wiper, glass: Glass, out: Size, x: Int, y: Int) {
  require arm.stands_for(wiper, glass) and not arm.is_near_at(out, x, y, 10)
  claim is_clear_of(wiper, glass, out, x, y)
}

// Whether a point is over 10 mm from the whole millimeter where a wiper rests, `out` from its
// pivot.
spec fn is_clear_of(wiper: Wiper, glass: Glass, out: Size, x: Int, y: Int) -> Bool {
  opaque
  degrees = if wiper.rests_to == :right { Int(wiper.rest_angle) } else { 180 - wiper.rest_angle }
  Angle { cos, sin } = Angle.of_degrees(degrees)
  right = x - wiper.across - rounded(cos * out)
  down = y - glass.height - wiper.drop + rounded(sin * out)
  right * right + down * down > 10 * 10
}

spec fn rounded(length: Int) -> Int { (length + ratio_scale / 2).floor_div(ratio_scale) }

// No template relies on a wiper whose blade would reach past its own pivot.
pub proof fn no_wiper_is_impossible(plan: Plan, at: Point) {
  require plan.outcome == :template(at)
  claim every wiper in plan.model.van.wipers { wiper.blade <= wiper.reach }
}

// The checks follow a view only as far as `footprint_limit`. One that went farther would pass
// through the last row that's followed, which is off the glass.
proof fn whole_view_is_followed(scene: Scene, at: Point, far: Point) {
  spec inward = -scene.kit.camera.lens_gap

  require requirements.passes(scene, at) and scene.lens_cone.sees(far.x, far.y, inward)

  claim far.y.abs() <= footprint_limit

  strip = scene.view.strips[0]
  near = Point { x: strip.left, y: strip.top }
  prove strip.has(near.x, near.y) and requirements.is_required(scene, near.x, near.y)
  prove requirements.is_near_body(scene, at, 20, at.x, at.y)
  prove scene.van.glass.has(at.x, at.y)
  if far.y > footprint_limit {
    cone.sees_between(scene.lens_cone, near, far, footprint_limit, inward)
    point_is_clear(scene, at, 0, footprint_limit)
  } else if far.y < -footprint_limit {
    cone.sees_between(scene.lens_cone, far, near, -footprint_limit, inward)
    point_is_clear(scene, at, 0, -footprint_limit)
  }
}

proof fn point_is_clear(scene: Scene, at: Point, right: Int, down: Int) {
  spec x = at.x + scene.kit.camera.lens_right + right
  spec y = at.y + scene.kit.camera.lens_down + down

  require requirements.passes(scene, at) and requirements.is_required(scene, right, down)

  claim requirements.is_wiped(scene, x, y)
  claim not scene.van.glass.is_tinted(y)
  claim not requirements.is_under_mirror(scene, x, y)
}

spec fn covers(mirror: Mirror, x: Int, y: Int) -> Bool {
  mirror.is_fitted
    and 2 * (x - mirror.across).abs() <= mirror.width
    and 2 * (y - mirror.down).abs() <= mirror.height
}
