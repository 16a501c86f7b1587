// The cable's route from the camera to the power point. It goes to the nearer of the glass's top
// and bottom edges, unless only the way to the other is out of the drivers' views. It keeps to the
// trim from there.
import ./geometry { Point, Rect }
import ./glass { Glass }
import ./scene { Scene }
import ./van { Eye, Van }

// Cable is cut to a whole number of these, in millimeters.
pub const cut_step = 100

pub type LegKind =
  | to_headliner
  | along_headliner
  | down_pillar
  | to_dash
  | along_dash
  | to_power
  | slack

pub data Leg { kind: LegKind, length: Size }

// `route` has the bends, from the camera to the corner where the cable leaves the glass.
// It may be in a driver's view, or in the camera's own picture.
pub data Cable {
  route: List<Point>,
  legs: List<Leg>,
  length: Int,
  is_in_view: Bool,
  is_in_picture: Bool,
}

type Edge = top | bottom

// The route goes from the camera to the bottom corner on the power's side. Each stretch of it has a
// leg that's long enough, and after those come the run to the power and the slack.
pub spec fn Cable.reaches(self, van: Van, slack: Int, at: Point) -> Bool {
  (last, half) = (@route.size - 1, van.glass.bottom_width / 2)
  last >= 1
    and @route[0] == at
    and @route[last].x == (if van.power.side == :left { -half } else { half })
    and @route[last].y == van.glass.height
    and @legs.size == last + 2
    and (every i in 0..last { spans(@legs[i].length, @route[i], @route[i + 1]) })
    and @legs[last].length == van.power.run
    and @legs[last + 1].length == slack
}

spec fn spans(length: Int, from: Point, to: Point) -> Bool {
  opaque
  length * length >= (to.x - from.x) * (to.x - from.x) + (to.y - from.y) * (to.y - from.y)
}

// Whether a stretch runs along the top edge or the bottom one, or down a pillar.
pub spec fn is_on_trim(glass: Glass, from: Point, to: Point) -> Bool {
  (top, bottom) = (glass.top_width / 2, glass.bottom_width / 2)
  match (from.y == 0, to.y == 0) {
    (true, true) => from.x.abs() <= top and to.x.abs() <= top
    (true, false) => to.y == glass.height
      and ((from.x == top and to.x == bottom) or (from.x == -top and to.x == -bottom))
    else => from.y == glass.height
      and to.y == glass.height
      and from.x.abs() <= bottom
      and to.x.abs() <= bottom
  }
}

// Whether any driver's protected view takes in glass between two points. For a stretch that slants,
// that means anywhere in the rectangle around it.
pub spec fn is_seen(scene: Scene, from: Point, to: Point) -> Bool {
  any seat in scene.eyes { seat is some(eye) and is_seen_from(eye, scene, from, to) }
}

pub spec fn is_seen_from(eye: Eye, scene: Scene, from: Point, to: Point) -> Bool {
  opaque
  any x: Int, y: Int {
    is_between(x, y, from, to)
      and scene.driver_cone.sees(x - eye.over.x, y - eye.over.y, -eye.inward)
  }
}

pub spec fn is_between(x: Int, y: Int, from: Point, to: Point) -> Bool {
  min(from.x, to.x) <= x <= max(from.x, to.x) and min(from.y, to.y) <= y <= max(from.y, to.y)
}

pub fn Cable.new(scene: Scene, at: Point) -> Cable {
  // The cable is never shorter than its legs, and is rounded up no further than it has to be.
  spec needed = result.legs.sum(leg => leg.length)
  claim needed <= result.length < needed + 100 and result.length % 100 == 0
  claim result.reaches(scene.van, scene.kit.cable_slack, at)

  // The first stretch is the one on open glass. It's in view only if both ways to the trim are.
  claim result.is_in_view == is_seen(scene, at, result.route[1])
  claim if result.is_in_view {
    is_seen(scene, at, landing(scene.van, at, :top))
      and is_seen(scene, at, landing(scene.van, at, :bottom))
  }

  (van, slack) = (scene.van, scene.kit.cable_slack)
  (edge, is_in_view) = choose_edge(scene, at)
  var route: List<Point> = [at], legs = List<Leg>(), from = at
  for (kind, to) in bends(van, at, edge) {
    legs.push(Leg { kind, length: distance(from, to) })
    route.push(to)
    from = to
  }

  legs.push(Leg { kind: :to_power, length: van.power.run })
  legs.push(Leg { kind: :slack, length: slack })
  length = legs.sum(leg => leg.length).ceil_div(cut_step) * cut_step
  Cable { route, legs, length, is_in_view, is_in_picture: false }
}

// Also returns whether the way to that edge is in a driver's view.
fn choose_edge(scene: Scene, at: Point) -> (Edge, Bool) {
  (nearer, farther): (Edge, Edge) = if 2 * at.y > scene.van.glass.height {
    (:bottom, :top)
  } else {
    (:top, :bottom)
  }

  if not crosses_a_view(scene, at, landing(scene.van, at, nearer)) { return (nearer, false) }
  if not crosses_a_view(scene, at, landing(scene.van, at, farther)) { return (farther, false) }
  (nearer, true)
}

fn crosses_a_view(scene: Scene, from: Point, to: Point) -> Bool {
  claim result == is_seen(scene, from, to)

  scene.eyes.any(seat => seat is some(eye) and crosses_view(eye, scene, from, to))
}

// A view is widest straight ahead, so only the column that's nearest to that line is checked.
fn crosses_view(eye: Eye, scene: Scene, from: Point, to: Point) -> Bool {
  claim result == is_seen_from(eye, scene, from, to)

  nearest = eye.over.x.clamp(min(from.x, to.x), max(from.x, to.x))
  column = Rect { left: 0, right: 0, top: min(from.y, to.y), bottom: max(from.y, to.y) }
  from_eye = column.moved(Point { x: -eye.inward, y: -eye.over.y })
  scene.driver_cone.meets(nearest - eye.over.x, from_eye)
}

// Where the cable meets the trim.
fn landing(van: Van, at: Point, edge: Edge) -> Point {
  // It's straight above or below the camera, if the edge reaches that far.
  spec width = if edge == :top { van.glass.top_width } else { van.glass.bottom_width }
  claim result.y == if edge == :top { 0 } else { van.glass.height }
  claim 2 * result.x.abs() <= width and (result.x == at.x or 2 * at.x.abs() > width)

  (half, y) = match edge {
    :top => (van.glass.top_width / 2, 0)
    :bottom => (van.glass.bottom_width / 2, Int(van.glass.height))
  }

  Point { x: at.x.clamp(-half, half), y }
}

fn bends(van: Van, at: Point, edge: Edge) -> List<(LegKind, Point)> {
  (glass, sign) = (van.glass, van.power.side.sign)
  exit = Point { x: sign * (glass.bottom_width / 2), y: glass.height }
  match edge {
    :bottom => [(:to_dash, landing(van, at, edge)), (:along_dash, exit)]
    :top => [
      (:to_headliner, landing(van, at, edge)),
      (:along_headliner, Point { x: sign * (glass.top_width / 2), y: 0 }),
      (:down_pillar, exit),
    ]
  }
}

// The distance is rounded up, so that a leg always reaches.
fn distance(from: Point, to: Point) -> Size {
  claim spans(result, from, to)

  square = (to.x - from.x) * (to.x - from.x) + (to.y - from.y) * (to.y - from.y)
  var length: Size = F64(square).sqrt().to_int() else panic("a square isn't negative")
  while length * length < square { length += 1 }
  length
}
