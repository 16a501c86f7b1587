// Chooses the cable's way from the camera to the trim. It goes to the nearer of the glass's top and
// bottom edges, unless only the way to the other is clear. It steps aside first if the camera would
// film it or an obstacle is in its way.
import ./cable_requirements {
  has_clear_detour, has_clear_way, is_clear, is_clear_way, is_filmed, is_out_of_sight, is_seen,
}
import ./geometry { Point, Rect }
import ./glass { Side }
import ./obstacles { Obstacle }
import ./scene { Scene }
import ./sight { crosses_a_view, crosses_picture }
import ./van { Van }

// A cable that steps aside goes this far past the camera's body and its view, in millimeters.
const berth = 10

// Something that a cable steps aside for.
pub type Hindrance = picture | obstacle(Obstacle)

pub type Edge = top | bottom

// The cable makes for the edge from `turn`, which is the camera's middle unless it steps aside.
pub data Way { turn: Point, edge: Edge, passed: List<Hindrance> = [] }

pub fn choose_way(scene: Scene, at: Point, obstacles: [Obstacle]) -> Way {
  spec up = landing(scene.van, at, :top)
  spec down = landing(scene.van, at, :bottom)
  spec end = landing(scene.van, result.turn, result.edge)
  claim result.turn == at
    or (is_out_of_sight(scene, at, at, result.turn)
      and is_out_of_sight(scene, at, result.turn, end))
  claim if result.turn == at and is_seen(scene, at, end) {
    is_seen(scene, at, up) and is_seen(scene, at, down)
  }

  claim if result.turn == at and is_filmed(scene, at, at, end) {
    not has_clear_way(scene, at, [], :top) and not has_clear_way(scene, at, [], :bottom)
  }

  claim if has_clear_way(scene, at, obstacles, :top)
      or has_clear_way(scene, at, obstacles, :bottom) {
    is_clear_way(scene, at, obstacles, result)
  }

  (nearer, farther): (Edge, Edge) = if 2 * at.y > scene.van.glass.height {
    (:bottom, :top)
  } else {
    (:top, :bottom)
  }

  if clear_way(scene, at, obstacles, nearer) is some(way) { return way }
  if clear_way(scene, at, obstacles, farther) is some(way) { return way }

  // The installer can lead the cable around an obstacle, so it only has to stay out of sight.
  if clear_way(scene, at, [], nearer) is some(way) { return way }
  if clear_way(scene, at, [], farther) is some(way) { return way }

  // The drivers' views matter more than the picture.
  is_farther_better = crosses_a_view(scene, at, landing(scene.van, at, nearer))
    and not crosses_a_view(scene, at, landing(scene.van, at, farther))
  Way { turn: at, edge: if is_farther_better { farther } else { nearer } }
}

fn clear_way(scene: Scene, at: Point, obstacles: [Obstacle], edge: Edge) -> Way? {
  claim (result is not none) == has_clear_way(scene, at, obstacles, edge)
  claim if result is some(way) { is_clear_way(scene, at, obstacles, way) }

  straight = landing(scene.van, at, edge)
  if not obstacles.any(obstacle => obstacle.blocks(at, straight)) {
    if crosses_a_view(scene, at, straight) { return none }
    if not crosses_picture(scene, at, at, straight) { return Way { turn: at, edge } }
  }

  // The side toward the power is tried first.
  (first, second): (Side, Side) = if scene.van.power.side == :left {
    (:left, :right)
  } else {
    (:right, :left)
  }

  clear_detour(scene, at, obstacles, edge, first)
    else clear_detour(scene, at, obstacles, edge, second)
}

fn clear_detour(scene: Scene, at: Point, obstacles: [Obstacle], edge: Edge, side: Side) -> Way? {
  claim (result is not none) == has_clear_detour(scene, at, obstacles, edge, side)
  claim if result is some(way) { is_clear_way(scene, at, obstacles, way) }

  way = detour(scene, at, obstacles, edge, side)
  is_usable = scene.van.glass.holds(Rect.around(way.turn, 0, 0))
    and can_run(scene, at, obstacles, at, way.turn)
    and can_run(scene, at, obstacles, way.turn, landing(scene.van, way.turn, edge))
  if is_usable { way } else { none }
}

// Steps to one side, past whatever blocks the way to the edge, until nothing more is left to pass.
// The turn only moves outward, so nothing is passed twice.
pub fn detour(scene: Scene, at: Point, obstacles: [Obstacle], edge: Edge, side: Side) -> Way {
  claim result.edge == edge and result.turn.y == at.y

  // With only the picture to pass, it steps just past the body and the view.
  claim if obstacles.is_empty() and is_filmed(scene, at, at, landing(scene.van, at, edge)) {
    result.turn == sidestep(scene, at, side)
  }

  var turn = at, passed = List<Hindrance>()
  loop {
    (from, to) = (turn, landing(scene.van, turn, edge))
    aside = sidestep(scene, at, side)
    if is_past(aside.x, from.x, side) and crosses_picture(scene, at, from, to) {
      turn = aside
      passed.push(:picture)
    }

    for obstacle in obstacles {
      x = obstacle.beside(side)
      if is_past(x, from.x, side) and obstacle.blocks(from, to) {
        if is_past(x, turn.x, side) { turn.x = x }
        passed.push(:obstacle(obstacle))
      }
    }

    if turn == from { return Way { turn, edge, passed } }
  }
}

fn is_past(x: Int, other: Int, side: Side) -> Bool {
  if side == :left { x < other } else { x > other }
}

// The point that's beside both the body and its view.
pub fn sidestep(scene: Scene, at: Point, side: Side) -> Point {
  (body, view) = (scene.kit.camera.body(at), scene.view.bounds.moved(scene.kit.camera.lens(at)))
  match side {
    :left => Point { x: min(body.left, view.left) - berth, y: at.y }
    :right => Point { x: max(body.right, view.right) + berth, y: at.y }
  }
}

fn can_run(scene: Scene, at: Point, obstacles: [Obstacle], from: Point, to: Point) -> Bool {
  claim result == is_clear(scene, at, obstacles, from, to)

  not obstacles.any(obstacle => obstacle.blocks(from, to))
    and not crosses_a_view(scene, from, to)
    and not crosses_picture(scene, at, from, to)
}

// Where a cable that makes for this edge from `at` meets the trim.
pub fn landing(van: Van, at: Point, edge: Edge) -> Point {
  // It's straight above or below the camera, if the edge reaches that far.
  spec width = if edge == :top { van.glass.top_width } else { van.glass.bottom_width }
  claim result.y == if edge == :top { 0 } else { van.glass.height }
  claim 2 * result.x.abs() <= width and (result.x == at.x or 2 * at.x.abs() > width)

  (half, y) = match edge {
    :top => (van.glass.top_width / 2, 0)
    :bottom => (van.glass.bottom_width / 2, Int(van.glass.height))
  }

  Point { x: at.x.clamp(-half, half), y }
}
