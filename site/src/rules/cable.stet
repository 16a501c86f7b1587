// The cable's route from the camera to the power point. It goes to the nearer of the glass's top
// and bottom edges, unless only the way to the other is clear. It steps aside first if the camera
// would film it or an obstacle is in its way, and keeps to the trim once it's there.
import ./between { Line }
import ./geometry { Point, Rect }
import ./glass { Glass, Side }
import ./obstacles { Obstacle, obstacles_in }
import ./requirements { is_near_body, is_required }
import ./scene { Scene }
import ./van { Eye, Van }

// Cable is cut to a whole number of these, in millimeters.
pub const cut_step = 100

// A cable that steps aside goes this far past the camera's body and its view, in millimeters.
const berth = 10

pub type LegKind =
  | aside(Side)
  | to_headliner
  | along_headliner
  | down_pillar
  | to_dash
  | along_dash
  | to_power
  | slack

pub data Leg { kind: LegKind, length: Size }

// Something that a cable steps aside for.
pub type Hindrance = picture | obstacle(Obstacle)

// `route` has the bends, from the camera to the corner where the cable leaves the glass. If it
// steps aside, `passed` says what for. It may be in a driver's view, in the camera's own picture,
// or too near some obstacles.
pub data Cable {
  route: List<Point>,
  legs: List<Leg>,
  length: Int,
  passed: List<Hindrance>,
  is_in_view: Bool,
  is_in_picture: Bool,
  too_near: List<Obstacle>,
}

type Edge = top | bottom

// The cable makes for the edge from `turn`, which is the camera's middle unless it steps aside.
data Way { turn: Point, edge: Edge, passed: List<Hindrance> = [] }

// The route goes from the camera to the bottom corner on the power's side. Each stretch of it has a
// leg that's long enough, and after those come the run to the power and the slack.
pub spec fn Cable.reaches(self, van: Van, slack: Int, at: Point) -> Bool {
  (last, half) = (@route.size - 1, van.glass.bottom_width / 2)
  last >= 1
    and @route[0] == at
    and @route[last].x == (if van.power.side == :left { -half } else { half })
    and @route[last].y == van.glass.height
    and @legs.size == last + 2
    and (every i in 0..last { spans(@legs[i].length, @route[i], @route[i + 1]) })
    and @legs[last].length == van.power.run
    and @legs[last + 1].length == slack
}

spec fn spans(length: Int, from: Point, to: Point) -> Bool {
  opaque
  length * length >= (to.x - from.x) * (to.x - from.x) + (to.y - from.y) * (to.y - from.y)
}

// Whether a stretch runs along the top edge or the bottom one, or down a pillar.
pub spec fn is_on_trim(glass: Glass, from: Point, to: Point) -> Bool {
  (top, bottom) = (glass.top_width / 2, glass.bottom_width / 2)
  match (from.y == 0, to.y == 0) {
    (true, true) => from.x.abs() <= top and to.x.abs() <= top
    (true, false) => to.y == glass.height
      and ((from.x == top and to.x == bottom) or (from.x == -top and to.x == -bottom))
    else => from.y == glass.height
      and to.y == glass.height
      and from.x.abs() <= bottom
      and to.x.abs() <= bottom
  }
}

// Whether the protected view of a driver, or of anyone between two, takes in any of a stretch.
pub spec fn is_seen(scene: Scene, from: Point, to: Point) -> Bool {
  (any seat in scene.eyes { seat is some(eye) and is_seen_from(eye, scene, from, to) })
    or any line in scene.lines { is_seen_along(line, scene, from, to) }
}

pub spec fn is_seen_along(line: Line, scene: Scene, from: Point, to: Point) -> Bool {
  opaque
  any eye: Eye { line.has(eye) and is_seen_from(eye, scene, from, to) }
}

pub spec fn is_seen_from(eye: Eye, scene: Scene, from: Point, to: Point) -> Bool {
  opaque
  any x: Int, y: Int {
    is_on_stretch(x, y, from, to)
      and scene.driver_cone.sees(x - eye.over.x, y - eye.over.y, -eye.inward)
  }
}

// The same for the required view of a camera that's at `at`, leaving out what's under its body.
pub spec fn is_filmed(scene: Scene, at: Point, from: Point, to: Point) -> Bool {
  opaque
  camera = scene.kit.camera
  any x: Int, y: Int {
    is_on_stretch(x, y, from, to)
      and not is_near_body(scene, at, 0, x, y)
      and is_required(scene, x - at.x - camera.lens_right, y - at.y - camera.lens_down)
  }
}

// Neither the drivers nor the camera can see this stretch.
pub spec fn is_out_of_sight(scene: Scene, at: Point, from: Point, to: Point) -> Bool {
  not is_seen(scene, from, to) and not is_filmed(scene, at, from, to)
}

// It's out of sight, and too near none of these obstacles.
spec fn is_clear(scene: Scene, at: Point, obstacles: [Obstacle], from: Point, to: Point) -> Bool {
  is_out_of_sight(scene, at, from, to)
    and every obstacle in obstacles { not obstacle.crowds(from, to) }
}

// The step aside is clear, if there is one, and so is the stretch from there to the edge.
spec fn is_clear_way(scene: Scene, at: Point, obstacles: [Obstacle], way: Way) -> Bool {
  (way.turn == at or is_clear(scene, at, obstacles, at, way.turn))
    and is_clear(scene, at, obstacles, way.turn, landing(scene.van, way.turn, way.edge))
}

// Whether one of the ways that are tried to this edge is clear. The cable steps aside if an
// obstacle blocks the straight way, or if the camera would film it and no driver would see it.
spec fn has_clear_way(scene: Scene, at: Point, obstacles: [Obstacle], edge: Edge) -> Bool {
  opaque
  straight = landing(scene.van, at, edge)
  is_blocked = any obstacle in obstacles { obstacle.crowds(at, straight) }
  if not is_blocked {
    if is_seen(scene, at, straight) { return false }
    if not is_filmed(scene, at, at, straight) { return true }
  }

  any side: Side { has_clear_detour(scene, at, obstacles, edge, side) }
}

spec fn has_clear_detour(
  scene: Scene,
  at: Point,
  obstacles: [Obstacle],
  edge: Edge,
  side: Side,
) -> Bool {
  opaque
  turn = detour(scene, at, obstacles, edge, side).turn
  scene.van.glass.has(turn.x, turn.y)
    and is_clear(scene, at, obstacles, at, turn)
    and is_clear(scene, at, obstacles, turn, landing(scene.van, turn, edge))
}

// For a stretch that slants, this takes in all of the rectangle around it.
pub spec fn is_on_stretch(x: Int, y: Int, from: Point, to: Point) -> Bool {
  min(from.x, to.x) <= x <= max(from.x, to.x) and min(from.y, to.y) <= y <= max(from.y, to.y)
}

pub fn Cable.new(scene: Scene, at: Point) -> Cable {
  // The cable is never shorter than its legs, and is rounded up no further than it has to be.
  spec needed = result.legs.sum(leg => leg.length)
  claim needed <= result.length < needed + 100 and result.length % 100 == 0
  claim result.reaches(scene.van, scene.kit.cable_slack, at)

  // A warning about a view is about the first stretch. Each later one is on the trim, or out of
  // sight.
  claim result.is_in_view == is_seen(scene, at, result.route[1])
  claim result.is_in_picture == is_filmed(scene, at, at, result.route[1])
  claim every i in 2..result.route.size {
    (from, to) = (result.route[i - 1], result.route[i])
    is_on_trim(scene.van.glass, from, to) or is_out_of_sight(scene, at, from, to)
  }

  // It's in a driver's view only if both ways straight to the trim are, and it's in the picture
  // only if neither edge would have a clear way even with no obstacles.
  spec up = landing(scene.van, at, :top)
  spec down = landing(scene.van, at, :bottom)
  claim if result.is_in_view { is_seen(scene, at, up) and is_seen(scene, at, down) }
  claim if result.is_in_picture {
    not is_out_of_sight(scene, at, at, up) and not is_out_of_sight(scene, at, at, down)
  }

  claim if result.is_in_picture {
    not has_clear_way(scene, at, [], :top) and not has_clear_way(scene, at, [], :bottom)
  }

  // It names just the obstacles that it's too near before it reaches the trim.
  spec landed = if result.legs[0].kind is :aside(_) { 2 } else { 1 }
  claim every i in landed + 1..result.route.size {
    is_on_trim(scene.van.glass, result.route[i - 1], result.route[i])
  }

  claim every obstacle: Obstacle {
    result.too_near.has(obstacle)
      == (obstacle.is_in(scene.van)
        and (obstacle.crowds(at, result.route[1])
          or obstacle.crowds(result.route[landed - 1], result.route[landed])))
  }

  // It has no warning of any kind if either edge has a way that's clear of everything.
  spec all = obstacles_in(scene.van)
  claim if has_clear_way(scene, at, all, :top) or has_clear_way(scene, at, all, :bottom) {
    not result.is_in_view and not result.is_in_picture and result.too_near.is_empty()
  }

  (van, slack, in_van) = (scene.van, scene.kit.cable_slack, obstacles_in(scene.van))
  way = choose_way(scene, at, in_van)
  stops = bends(van, at, way)
  var route: List<Point> = [at], legs = List<Leg>(), from = at
  for done, (kind, to) in stops {
    invariant route.size == done + 1
      and legs.size == done
      and route[0] == at
      and from == route[done]
    invariant every i in 0..done {
      route[i + 1] == stops[i].1
        and legs[i].kind == stops[i].0
        and spans(legs[i].length, route[i], route[i + 1])
    }

    legs.push(Leg { kind, length: distance(from, to) })
    route.push(to)
    from = to
  }

  legs.push(Leg { kind: :to_power, length: van.power.run })
  legs.push(Leg { kind: :slack, length: slack })
  length = legs.sum(leg => leg.length).ceil_div(cut_step) * cut_step
  is_in_view = crosses_a_view(scene, at, route[1])
  is_in_picture = crosses_picture(scene, at, at, route[1])
  end = landing(van, way.turn, way.edge)
  prove (legs[0].kind is :aside(_)) == (way.turn != at)
  prove if way.turn == at { route[1] == end } else { route[1] == way.turn and route[2] == end }
  too_near =
    in_van.filter(obstacle => obstacle.blocks(at, route[1]) or obstacle.blocks(way.turn, end))
  Cable { route, legs, length, passed: way.passed, is_in_view, is_in_picture, too_near }
}

fn choose_way(scene: Scene, at: Point, obstacles: [Obstacle]) -> Way {
  spec up = landing(scene.van, at, :top)
  spec down = landing(scene.van, at, :bottom)
  spec end = landing(scene.van, result.turn, result.edge)
  claim result.turn == at
    or (is_out_of_sight(scene, at, at, result.turn)
      and is_out_of_sight(scene, at, result.turn, end))
  claim if result.turn == at and is_seen(scene, at, end) {
    is_seen(scene, at, up) and is_seen(scene, at, down)
  }

  claim if result.turn == at and is_filmed(scene, at, at, end) {
    not has_clear_way(scene, at, [], :top) and not has_clear_way(scene, at, [], :bottom)
  }

  claim if has_clear_way(scene, at, obstacles, :top)
      or has_clear_way(scene, at, obstacles, :bottom) {
    is_clear_way(scene, at, obstacles, result)
  }

  (nearer, farther): (Edge, Edge) = if 2 * at.y > scene.van.glass.height {
    (:bottom, :top)
  } else {
    (:top, :bottom)
  }

  if clear_way(scene, at, obstacles, nearer) is some(way) { return way }
  if clear_way(scene, at, obstacles, farther) is some(way) { return way }

  // The installer can lead the cable around an obstacle, so it only has to stay out of sight.
  if clear_way(scene, at, [], nearer) is some(way) { return way }
  if clear_way(scene, at, [], farther) is some(way) { return way }

  // The drivers' views matter more than the picture.
  is_farther_better = crosses_a_view(scene, at, landing(scene.van, at, nearer))
    and not crosses_a_view(scene, at, landing(scene.van, at, farther))
  Way { turn: at, edge: if is_farther_better { farther } else { nearer } }
}

fn clear_way(scene: Scene, at: Point, obstacles: [Obstacle], edge: Edge) -> Way? {
  claim (result is not none) == has_clear_way(scene, at, obstacles, edge)
  claim if result is some(way) { is_clear_way(scene, at, obstacles, way) }

  straight = landing(scene.van, at, edge)
  if not obstacles.any(obstacle => obstacle.blocks(at, straight)) {
    if crosses_a_view(scene, at, straight) { return none }
    if not crosses_picture(scene, at, at, straight) { return Way { turn: at, edge } }
  }

  // The side toward the power is tried first.
  (first, second): (Side, Side) = if scene.van.power.side == :left {
    (:left, :right)
  } else {
    (:right, :left)
  }

  clear_detour(scene, at, obstacles, edge, first)
    else clear_detour(scene, at, obstacles, edge, second)
}

fn clear_detour(scene: Scene, at: Point, obstacles: [Obstacle], edge: Edge, side: Side) -> Way? {
  claim (result is not none) == has_clear_detour(scene, at, obstacles, edge, side)
  claim if result is some(way) { is_clear_way(scene, at, obstacles, way) }

  way = detour(scene, at, obstacles, edge, side)
  is_usable = scene.van.glass.holds(Rect.around(way.turn, 0, 0))
    and can_run(scene, at, obstacles, at, way.turn)
    and can_run(scene, at, obstacles, way.turn, landing(scene.van, way.turn, edge))
  if is_usable { way } else { none }
}

// Steps to one side, past whatever blocks the way to the edge, until nothing more is left to pass.
// The turn only moves outward, so nothing is passed twice.
fn detour(scene: Scene, at: Point, obstacles: [Obstacle], edge: Edge, side: Side) -> Way {
  claim result.edge == edge and result.turn.y == at.y

  // With only the picture to pass, it steps just past the body and the view.
  claim if obstacles.is_empty() and is_filmed(scene, at, at, landing(scene.van, at, edge)) {
    result.turn == sidestep(scene, at, side)
  }

  var turn = at, passed = List<Hindrance>()
  loop {
    (from, to) = (turn, landing(scene.van, turn, edge))
    aside = sidestep(scene, at, side)
    if is_past(aside.x, from.x, side) and crosses_picture(scene, at, from, to) {
      turn = aside
      passed.push(:picture)
    }

    for obstacle in obstacles {
      x = obstacle.beside(side)
      if is_past(x, from.x, side) and obstacle.blocks(from, to) {
        if is_past(x, turn.x, side) { turn.x = x }
        passed.push(:obstacle(obstacle))
      }
    }

    if turn == from { return Way { turn, edge, passed } }
  }
}

fn is_past(x: Int, other: Int, side: Side) -> Bool {
  if side == :left { x < other } else { x > other }
}

// The point that's beside both the body and its view.
fn sidestep(scene: Scene, at: Point, side: Side) -> Point {
  (body, view) = (scene.kit.camera.body(at), scene.view.bounds.moved(scene.kit.camera.lens(at)))
  match side {
    :left => Point { x: min(body.left, view.left) - berth, y: at.y }
    :right => Point { x: max(body.right, view.right) + berth, y: at.y }
  }
}

fn can_run(scene: Scene, at: Point, obstacles: [Obstacle], from: Point, to: Point) -> Bool {
  claim result == is_clear(scene, at, obstacles, from, to)

  not obstacles.any(obstacle => obstacle.blocks(from, to))
    and not crosses_a_view(scene, from, to)
    and not crosses_picture(scene, at, from, to)
}

fn crosses_picture(scene: Scene, at: Point, from: Point, to: Point) -> Bool {
  claim result == is_filmed(scene, at, from, to)

  scene.view.strips.any(strip => crosses_strip(scene, at, strip, from, to))
}

fn crosses_strip(scene: Scene, at: Point, strip: Rect, from: Point, to: Point) -> Bool {
  claim result == any x: Int, y: Int {
    is_bare_in(scene, at, strip, x, y) and is_on_stretch(x, y, from, to)
  }

  camera = scene.kit.camera
  both = strip.moved(camera.lens(at)).overlap(Rect.spanning(from, to)) else return false
  if camera.body(at).encloses(both) { return false }

  // One of these two corners sticks out from under the body.
  prove is_on_stretch(both.left, both.top, from, to)
    and is_on_stretch(both.right, both.bottom, from, to)
  prove is_bare_in(scene, at, strip, both.left, both.top)
    or is_bare_in(scene, at, strip, both.right, both.bottom)
  true
}

// Whether a point is in a strip that's measured from the lens, and isn't under the body.
spec fn is_bare_in(scene: Scene, at: Point, strip: Rect, x: Int, y: Int) -> Bool {
  opaque
  camera = scene.kit.camera
  strip.has(x - at.x - camera.lens_right, y - at.y - camera.lens_down)
    and not is_near_body(scene, at, 0, x, y)
}

fn crosses_a_view(scene: Scene, from: Point, to: Point) -> Bool {
  claim result == is_seen(scene, from, to)

  scene.eyes.any(seat => seat is some(eye) and crosses_view(eye, scene, from, to))
    or scene.lines.any(line => crosses_views_along(line, scene, from, to))
}

fn crosses_views_along(line: Line, scene: Scene, from: Point, to: Point) -> Bool {
  claim result == is_seen_along(line, scene, from, to)

  line.sees(scene.driver_cone, Rect.spanning(from, to), 0)
}

// A view is widest straight ahead, so only the column that's nearest to that line is checked.
fn crosses_view(eye: Eye, scene: Scene, from: Point, to: Point) -> Bool {
  claim result == is_seen_from(eye, scene, from, to)

  nearest = eye.over.x.clamp(min(from.x, to.x), max(from.x, to.x))
  column = Rect { left: 0, right: 0, top: min(from.y, to.y), bottom: max(from.y, to.y) }
  from_eye = column.moved(Point { x: -eye.inward, y: -eye.over.y })
  scene.driver_cone.meets(nearest - eye.over.x, from_eye)
}

// Where the cable meets the trim.
fn landing(van: Van, at: Point, edge: Edge) -> Point {
  // It's straight above or below the camera, if the edge reaches that far.
  spec width = if edge == :top { van.glass.top_width } else { van.glass.bottom_width }
  claim result.y == if edge == :top { 0 } else { van.glass.height }
  claim 2 * result.x.abs() <= width and (result.x == at.x or 2 * at.x.abs() > width)

  (half, y) = match edge {
    :top => (van.glass.top_width / 2, 0)
    :bottom => (van.glass.bottom_width / 2, Int(van.glass.height))
  }

  Point { x: at.x.clamp(-half, half), y }
}

fn bends(van: Van, at: Point, way: Way) -> List<(LegKind, Point)> {
  (glass, sign) = (van.glass, van.power.side.sign)
  exit = Point { x: sign * (glass.bottom_width / 2), y: glass.height }
  var all: List<(LegKind, Point)> = match way.edge {
    :bottom => [(:to_dash, landing(van, way.turn, way.edge)), (:along_dash, exit)]
    :top => [
      (:to_headliner, landing(van, way.turn, way.edge)),
      (:along_headliner, Point { x: sign * (glass.top_width / 2), y: 0 }),
      (:down_pillar, exit),
    ]
  }

  if way.turn != at {
    all.insert(0, (:aside(if way.turn.x < at.x { :left } else { :right }), way.turn))
  }

  all
}

// The distance is rounded up, so that a leg always reaches.
fn distance(from: Point, to: Point) -> Size {
  claim spans(result, from, to)

  square = (to.x - from.x) * (to.x - from.x) + (to.y - from.y) * (to.y - from.y)
  var length: Size = F64(square).sqrt().to_int() else panic("a square isn't negative")
  while length * length < square { length += 1 }
  length
}
