// What a cable has to do, said point by point. Nothing here ever runs. cable.stet, ways.stet and
// sight.stet are proved to match it.
//
// A stretch is one straight part of the route. It's "seen" if a driver's protected view takes in
// any of it, and "filmed" if the camera's required view does. If it's neither, it's "out of sight".
// If it also keeps 10 mm from every obstacle, it's "clear".
import ./between { Line }
import ./cable { Cable }
import ./geometry { Point }
import ./glass { Glass, Side }
import ./obstacles { Obstacle }
import ./requirements { is_near_body, is_required }
import ./scene { Scene }
import ./van { Eye, Van }
import ./ways { Edge, Way, detour, landing }

// The route goes from the camera to the bottom corner on the power's side. Each stretch of it has a
// leg that's long enough, and after those come the run to the power and the slack.
pub spec fn reaches_power(cable: Cable, van: Van, slack: Int, at: Point) -> Bool {
  (route, legs) = (cable.route, cable.legs)
  (last, half) = (route.size - 1, van.glass.bottom_width / 2)
  last >= 1
    and route[0] == at
    and route[last].x == (if van.power.side == :left { -half } else { half })
    and route[last].y == van.glass.height
    and legs.size == last + 2
    and (every i in 0..last { spans(legs[i].length, route[i], route[i + 1]) })
    and legs[last].length == van.power.run
    and legs[last + 1].length == slack
}

pub spec fn spans(length: Int, from: Point, to: Point) -> Bool {
  opaque
  length * length >= (to.x - from.x) * (to.x - from.x) + (to.y - from.y) * (to.y - from.y)
}

// Whether a stretch runs along the top edge or the bottom one, or down a pillar.
pub spec fn is_on_trim(glass: Glass, from: Point, to: Point) -> Bool {
  (top, bottom) = (glass.top_width / 2, glass.bottom_width / 2)
  match (from.y == 0, to.y == 0) {
    (true, true) => from.x.abs() <= top and to.x.abs() <= top
    (true, false) => to.y == glass.height
      and ((from.x == top and to.x == bottom) or (from.x == -top and to.x == -bottom))
    else => from.y == glass.height
      and to.y == glass.height
      and from.x.abs() <= bottom
      and to.x.abs() <= bottom
  }
}

// For a stretch that slants, this takes in all of the rectangle around it.
pub spec fn is_on_stretch(x: Int, y: Int, from: Point, to: Point) -> Bool {
  min(from.x, to.x) <= x <= max(from.x, to.x) and min(from.y, to.y) <= y <= max(from.y, to.y)
}

// Whether the protected view of a driver, or of anyone between two, takes in any of a stretch.
pub spec fn is_seen(scene: Scene, from: Point, to: Point) -> Bool {
  (any seat in scene.eyes { seat is some(eye) and is_seen_from(eye, scene, from, to) })
    or any line in scene.lines { is_seen_along(line, scene, from, to) }
}

pub spec fn is_seen_along(line: Line, scene: Scene, from: Point, to: Point) -> Bool {
  opaque
  any eye: Eye { line.has(eye) and is_seen_from(eye, scene, from, to) }
}

pub spec fn is_seen_from(eye: Eye, scene: Scene, from: Point, to: Point) -> Bool {
  opaque
  any x: Int, y: Int {
    is_on_stretch(x, y, from, to)
      and scene.driver_cone.sees(x - eye.over.x, y - eye.over.y, -eye.inward)
  }
}

// The same for the required view of a camera that's at `at`, leaving out what's under its body.
pub spec fn is_filmed(scene: Scene, at: Point, from: Point, to: Point) -> Bool {
  opaque
  camera = scene.kit.camera
  any x: Int, y: Int {
    is_on_stretch(x, y, from, to)
      and not is_near_body(scene, at, 0, x, y)
      and is_required(scene, x - at.x - camera.lens_right, y - at.y - camera.lens_down)
  }
}

pub spec fn is_out_of_sight(scene: Scene, at: Point, from: Point, to: Point) -> Bool {
  not is_seen(scene, from, to) and not is_filmed(scene, at, from, to)
}

pub spec fn is_clear(
  scene: Scene,
  at: Point,
  obstacles: [Obstacle],
  from: Point,
  to: Point,
) -> Bool {
  is_out_of_sight(scene, at, from, to)
    and every obstacle in obstacles { not obstacle.crowds(from, to) }
}

// The step aside is clear, if there is one, and so is the stretch from there to the edge.
pub spec fn is_clear_way(scene: Scene, at: Point, obstacles: [Obstacle], way: Way) -> Bool {
  (way.turn == at or is_clear(scene, at, obstacles, at, way.turn))
    and is_clear(scene, at, obstacles, way.turn, landing(scene.van, way.turn, way.edge))
}

// Whether one of the ways that are tried to this edge is clear. The cable steps aside if an
// obstacle blocks the straight way, or if the camera would film it and no driver would see it.
pub spec fn has_clear_way(scene: Scene, at: Point, obstacles: [Obstacle], edge: Edge) -> Bool {
  opaque
  straight = landing(scene.van, at, edge)
  is_blocked = any obstacle in obstacles { obstacle.crowds(at, straight) }
  if not is_blocked {
    if is_seen(scene, at, straight) { return false }
    if not is_filmed(scene, at, at, straight) { return true }
  }

  any side: Side { has_clear_detour(scene, at, obstacles, edge, side) }
}

pub spec fn has_clear_detour(
  scene: Scene,
  at: Point,
  obstacles: [Obstacle],
  edge: Edge,
  side: Side,
) -> Bool {
  opaque
  turn = detour(scene, at, obstacles, edge, side).turn
  scene.van.glass.has(turn.x, turn.y)
    and is_clear(scene, at, obstacles, at, turn)
    and is_clear(scene, at, obstacles, turn, landing(scene.van, turn, edge))
}
