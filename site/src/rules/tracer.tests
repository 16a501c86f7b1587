// A second opinion on the verdicts. It traces rays in the cab's own directions, with floats and
// angles. It takes only measurements from the rules, and mustn't call their functions.
import ./areas { Area }
import ./checks { Rule }
import ./cone { FieldOfView }
import ./geometry { Point }
import ./glass { Glass }
import ./kit { Camera, Kit }
import ./van { Driver, Mirror, Van }
import ./wipers { Wiper }

// This is measured from the middle of the glass's bottom edge.
pub data Place { right: F64, up: F64, ahead: F64 }
pub Place is vector

// A level line on the glass.
pub data Row { left: F64, right: F64, y: F64 }

// A clearance that's larger than this needn't be exact.
const plenty = 12.0

// By how many millimeters a position keeps a rule. It's negative if the position breaks the rule.
pub fn clearance(van: Van, kit: Kit, at: Point, rule: Rule) -> F64 {
  (pane, camera) = (van.glass, kit.camera)
  match rule {
    :blade(i) => F64(van.wipers[i].reach - van.wipers[i].blade)
    :on_glass => least(body_rows(camera, at, 20.0)
      .flat_map(row => { [row.left, row.right].map(x => glass_room(pane, x, row.y)) }))
    :mirror => least(
      (body_rows(camera, at, 10.0) + view_rows(pane, camera, at)).map(
        row => mirror_gap(van.mirror, row)
      )
    )
    :area(i) => {
      area = van.areas[i]
      seen: List<Row> = if area.kind == :no_mount { [] } else { view_rows(pane, camera, at) }
      least((body_rows(camera, at, F64(area.margin)) + seen).map(row => area_gap(area, row)))
    }
    :tint => least(view_rows(pane, camera, at).map(row => band_gap(pane, row.y)))
    :wiped => wiped_room(van, view_rows(pane, camera, at))
    :parked => parked_gap(van, view_rows(pane, camera, at)) - 10.0
    :driver(i) =>
      min(seat_room(van.drivers[i], pane), view_gap(eyes_of(van.drivers[i]), pane, kit, at))
    :between => gap_between(van, eyes => view_gap(eyes, pane, kit, at))
  }
}

fn least(amounts: [F64]) -> F64 {
  var found = plenty
  for amount in amounts { found = min(found, amount) }
  found
}

fn radians(degrees: Int) -> F64 { F64(degrees).to_radians() }

// Both ends, and points between them that are at most a millimeter apart.
fn steps(from: F64, to: F64) -> List<F64> {
  count = (to - from).ceil().to_int_clamped(1, 10_000)
  List.filled_by(count + 1, i => from + (to - from) * F64(i) / F64(count))
}

pub fn in_cab(pane: Glass, x: F64, y: F64, depth: F64) -> Place {
  (slope, along) = (radians(pane.slope), F64(pane.height) - y)
  Place {
    right: x,
    up: along * slope.sin() - depth * slope.cos(),
    ahead: -along * slope.cos() - depth * slope.sin(),
  }
}

pub fn eyes_of(driver: Driver) -> Place {
  Place { right: F64(driver.across), up: F64(driver.height), ahead: -F64(driver.setback) }
}

pub fn lens_of(pane: Glass, camera: Camera, at: Point) -> Place {
  in_cab(pane, F64(at.x + camera.lens_right), F64(at.y + camera.lens_down), F64(camera.lens_gap))
}

// Where a fan of rays meets the glass, if it rises at `elevation` and spreads `side` each way.
pub fn hit(pane: Glass, from: Place, elevation: F64, side: F64) -> Row {
  (sin, cos, rise) = (radians(pane.slope).sin(), radians(pane.slope).cos(), elevation.tan())
  run = -(from.up * cos + from.ahead * sin) / (rise * cos + sin)
  Row {
    left: from.right - run * side.tan(),
    right: from.right + run * side.tan(),
    y: F64(pane.height) - (from.up + rise * run) / sin,
  }
}

// The glass that the required view passes through, as far as 1.6 m down from the lens.
pub fn view_rows(pane: Glass, camera: Camera, at: Point) -> List<Row> {
  (lens, field) = (lens_of(pane, camera, at), camera.required_view)
  steepest = radians(pane.slope) - F64(camera.lens_gap).atan2(1600.0)
  top = hit(pane, lens, radians(field.up), radians(field.side))
  bottom = hit(pane, lens, -min(radians(field.down), steepest), radians(field.side))
  steps(top.y, bottom.y).map(y => {
    spread = (bottom.right - top.right) * (y - top.y) / (bottom.y - top.y)
    Row { left: top.left - spread, right: top.right + spread, y }
  })
}

fn body_rows(camera: Camera, at: Point, margin: F64) -> List<Row> {
  (across, along) = (F64(camera.width) / 2.0 + margin, F64(camera.height) / 2.0 + margin)
  steps(F64(at.y) - along, F64(at.y) + along)
    .map(y => Row { left: F64(at.x) - across, right: F64(at.x) + across, y })
}

pub fn glass_room(pane: Glass, x: F64, y: F64) -> F64 {
  flare = F64(pane.bottom_width - pane.top_width) / 2.0 / F64(pane.height)
  to_pillar = (F64(pane.top_width) / 2.0 + flare * y - x.abs()) / flare.hypot(1.0)
  min(to_pillar, min(y, F64(pane.height) - y))
}

fn band_gap(pane: Glass, y: F64) -> F64 {
  if pane.tint == 0 { plenty } else { max(-y, y - F64(pane.tint)) }
}

fn mirror_gap(mirror: Mirror, row: Row) -> F64 {
  if not mirror.is_fitted { return plenty }
  beside = max(row.left - F64(mirror.across), F64(mirror.across) - row.right)
  max(beside - F64(mirror.width) / 2.0, (row.y - F64(mirror.down)).abs() - F64(mirror.height) / 2.0)
}

fn area_gap(area: Area, row: Row) -> F64 {
  beside = max(row.left - F64(area.across), F64(area.across) - row.right)
  max(beside - F64(area.width) / 2.0, (row.y - F64(area.down)).abs() - F64(area.height) / 2.0)
}

pub fn blade_room(wiper: Wiper, pane: Glass, x: F64, y: F64) -> F64 {
  out = if wiper.rests_to == :right { x - F64(wiper.across) } else { F64(wiper.across) - x }
  up = F64(pane.height + wiper.drop) - y
  (radius, half) = (out.hypot(up), F64(wiper.sweep_angle) / 2.0)
  turned = up.atan2(out).to_degrees() - F64(wiper.rest_angle)
  from_middle = ((turned - half + 180.0).floor_mod(360.0) - 180.0).abs()
  to_end = radius * max(half - from_middle, -90.0).to_radians().sin()
  min(to_end, min(radius - F64(wiper.reach - wiper.blade), F64(wiper.reach) - radius))
}

fn wiped_room(van: Van, rows: [Row]) -> F64 {
  var found = plenty
  for row in rows {
    var x = row.left
    loop {
      var wiped = -plenty
      for wiper in van.wipers { wiped = max(wiped, blade_room(wiper, van.glass, x, row.y)) }
      room = min(wiped, glass_room(van.glass, x, row.y))
      if room <= -plenty { return -plenty }
      found = min(found, room)
      if x >= row.right { break }

      // No point within this stride can have less room than has been found.
      x = min(row.right, x + max(1.0, room - found))
    }
  }

  found
}

// How near the rows come to any parked wiper.
fn parked_gap(van: Van, rows: [Row]) -> F64 {
  var found = 10.0 + plenty
  for wiper in van.wipers {
    for row in rows { found = min(found, arm_gap(wiper, van.glass, row)) }
  }

  found
}

// The arm's nearest point is at one of its ends, square to an end of the row, or level with the
// row.
pub fn arm_gap(wiper: Wiper, pane: Glass, row: Row) -> F64 {
  (cos, sin) = (radians(wiper.rest_angle).cos(), radians(wiper.rest_angle).sin())
  (left, right) = (row.left - F64(wiper.across), row.right - F64(wiper.across))
  (near, far) = if wiper.rests_to == :right { (left, right) } else { (-right, -left) }
  (up, reach) = (F64(pane.height + wiper.drop) - row.y, F64(wiper.reach))
  level = if wiper.rest_angle == 0 { 0.0 } else { up / sin }
  var found = 1e9
  for guess in [0.0, reach, near * cos + up * sin, far * cos + up * sin, level] {
    out = guess.clamp(0.0, reach)
    found = min(found, (out * cos - (out * cos).clamp(near, far)).hypot(out * sin - up))
  }

  found
}

// By how much a driver is behind the glass, and looking through it.
pub fn seat_room(driver: Driver, pane: Glass) -> F64 {
  (eyes, slope) = (eyes_of(driver), radians(pane.slope))
  behind = -eyes.up * slope.cos() - eyes.ahead * slope.sin()
  min(behind, glass_room(pane, eyes.right, hit(pane, eyes, 0.0, 0.0).y))
}

// How far something is outside a driver's protected view.
pub fn outside_view(part: Place, eyes: Place, kit: Kit) -> F64 {
  field = kit.driver_view
  (aside, up, ahead) = ((part.right - eyes.right).abs(), part.up - eyes.up, part.ahead - eyes.ahead)
  max(
    beyond(aside, ahead, field.side),
    max(beyond(up, ahead, field.up), beyond(-up, ahead, field.down)),
  )
}

// By how many degrees something is inside a field of view. It's negative if it's outside.
pub fn degrees_inside(part: Place, from: Place, field: FieldOfView) -> F64 {
  (aside, up, ahead) = ((part.right - from.right).abs(), part.up - from.up, part.ahead - from.ahead)
  (bearing, elevation) = (aside.atan2(ahead).to_degrees(), up.atan2(ahead).to_degrees())
  min(F64(field.side) - bearing, min(F64(field.up) - elevation, F64(field.down) + elevation))
}

fn beyond(offset: F64, ahead: F64, degrees: Int) -> F64 {
  offset * radians(degrees).cos() - ahead * radians(degrees).sin()
}

// A view that meets the body meets its surface, on the slice that's nearest to the driver.
fn view_gap(eyes: Place, pane: Glass, kit: Kit, at: Point) -> F64 {
  (rows, back) = (body_rows(kit.camera, at, 0.0), F64(kit.camera.depth))
  (top, bottom) = (rows[0], rows[rows.size - 1])
  x = eyes.right.clamp(top.left, top.right)
  surface = rows.flat_map(row => [(row.y, 0.0), (row.y, back)])
    + steps(0.0, back).flat_map(depth => [(top.y, depth), (bottom.y, depth)])
  var gap = outside_view(in_cab(pane, x, top.y, 0.0), eyes, kit)
  for (y, depth) in surface {
    gap = min(gap, outside_view(in_cab(pane, x, y, depth), eyes, kit))
  }

  gap
}

// The least gap for any eyes that are between two drivers. A line doesn't count if one of its
// drivers doesn't look through the glass, so it's clear by at least as much as they miss that by.
pub fn gap_between(van: Van, gap: fn(Place) -> F64) -> F64 {
  var found = plenty
  for i, first in van.drivers {
    for second in van.drivers[..i] {
      seat = min(seat_room(first, van.glass), seat_room(second, van.glass))
      if seat > -plenty {
        found = min(found, max(-seat, least_along(eyes_of(first), eyes_of(second), gap)))
      }
    }
  }

  found
}

// A view and whatever it's to miss are both convex, so the gap has just one dip along a line.
pub fn least_along(first: Place, second: Place, gap: fn(Place) -> F64) -> F64 {
  var from = first, to = second
  loop {
    third = (to - from) / 3.0
    (early, late) = (gap(from + third), gap(to - third))
    (found, length) = (min(early, late), third.right.hypot(third.up).hypot(third.ahead))

    // The gap can't change by more than the eyes move.
    if length < 0.1 or found - length > plenty or found < -plenty { return found }
    if early < late { to = to - third } else { from = from + third }
  }
}
