// The cable from the camera to the power point, with its legs, its length and its warnings. It
// takes the way to the trim that ways.stet chooses, and keeps to the trim once it's there.
import ./cable_requirements {
  has_clear_way, is_filmed, is_on_trim, is_out_of_sight, is_seen, reaches_power, spans,
}
import ./geometry { Point }
import ./glass { Side }
import ./obstacles { Obstacle, obstacles_in }
import ./scene { Scene }
import ./sight { crosses_a_view, crosses_picture }
import ./van { Van }
import ./ways { Hindrance, Way, choose_way, landing }

// Cable is cut to a whole number of these, in millimeters.
pub const cut_step = 100

pub type LegKind =
  | aside(Side)
  | to_headliner
  | along_headliner
  | down_pillar
  | to_dash
  | along_dash
  | to_power
  | slack

pub data Leg { kind: LegKind, length: Size }

// `route` has the bends, from the camera to the corner where the cable leaves the glass. If it
// steps aside, `passed` says what for. It may be in a driver's view, in the camera's own picture,
// or too near some obstacles.
pub data Cable {
  route: List<Point>,
  legs: List<Leg>,
  length: Int,
  passed: List<Hindrance>,
  is_in_view: Bool,
  is_in_picture: Bool,
  too_near: List<Obstacle>,
}

// The place in `route` where the cable meets the trim. Each stretch before that is on open glass.
pub fn Cable.trim_start(self) -> Size {
  if @legs[0].kind is :aside(_) { 2 } else { 1 }
}

pub fn Cable.new(scene: Scene, at: Point) -> Cable {
  // The cable is never shorter than its legs, and is rounded up no further than it has to be.
  spec needed = result.legs.sum(leg => leg.length)
  claim needed <= result.length < needed + 100 and result.length % 100 == 0
  claim reaches_power(result, scene.van, scene.kit.cable_slack, at)

  // A warning about a view is about the first stretch. Each later one is on the trim, or out of
  // sight.
  claim result.is_in_view == is_seen(scene, at, result.route[1])
  claim result.is_in_picture == is_filmed(scene, at, at, result.route[1])
  claim every i in 2..result.route.size {
    (from, to) = (result.route[i - 1], result.route[i])
    is_on_trim(scene.van.glass, from, to) or is_out_of_sight(scene, at, from, to)
  }

  // It's in a driver's view only if both ways straight to the trim are, and it's in the picture
  // only if neither edge would have a clear way even with no obstacles.
  spec up = landing(scene.van, at, :top)
  spec down = landing(scene.van, at, :bottom)
  claim if result.is_in_view { is_seen(scene, at, up) and is_seen(scene, at, down) }
  claim if result.is_in_picture {
    not is_out_of_sight(scene, at, at, up) and not is_out_of_sight(scene, at, at, down)
  }

  claim if result.is_in_picture {
    not has_clear_way(scene, at, [], :top) and not has_clear_way(scene, at, [], :bottom)
  }

  // It names just the obstacles that it's too near before it reaches the trim.
  spec landed = result.trim_start()
  claim every i in landed + 1..result.route.size {
    is_on_trim(scene.van.glass, result.route[i - 1], result.route[i])
  }

  claim every obstacle: Obstacle {
    result.too_near.has(obstacle)
      == (obstacle.is_in(scene.van)
        and (obstacle.crowds(at, result.route[1])
          or obstacle.crowds(result.route[landed - 1], result.route[landed])))
  }

  // It has no warning of any kind if either edge has a way that's clear of everything.
  spec all = obstacles_in(scene.van)
  claim if has_clear_way(scene, at, all, :top) or has_clear_way(scene, at, all, :bottom) {
    not result.is_in_view and not result.is_in_picture and result.too_near.is_empty()
  }

  (van, slack, in_van) = (scene.van, scene.kit.cable_slack, obstacles_in(scene.van))
  way = choose_way(scene, at, in_van)
  stops = bends(van, at, way)
  var route: List<Point> = [at], legs = List<Leg>(), from = at
  for done, (kind, to) in stops {
    invariant route.size == done + 1
      and legs.size == done
      and route[0] == at
      and from == route[done]
    invariant every i in 0..done {
      route[i + 1] == stops[i].1
        and legs[i].kind == stops[i].0
        and spans(legs[i].length, route[i], route[i + 1])
    }

    legs.push(Leg { kind, length: distance(from, to) })
    route.push(to)
    from = to
  }

  legs.push(Leg { kind: :to_power, length: van.power.run })
  legs.push(Leg { kind: :slack, length: slack })
  length = legs.sum(leg => leg.length).ceil_div(cut_step) * cut_step
  is_in_view = crosses_a_view(scene, at, route[1])
  is_in_picture = crosses_picture(scene, at, at, route[1])
  end = landing(van, way.turn, way.edge)
  prove (legs[0].kind is :aside(_)) == (way.turn != at)
  prove if way.turn == at { route[1] == end } else { route[1] == way.turn and route[2] == end }
  too_near =
    in_van.filter(obstacle => obstacle.blocks(at, route[1]) or obstacle.blocks(way.turn, end))
  Cable { route, legs, length, passed: way.passed, is_in_view, is_in_picture, too_near }
}

fn bends(van: Van, at: Point, way: Way) -> List<(LegKind, Point)> {
  (glass, sign) = (van.glass, van.power.side.sign)
  exit = Point { x: sign * (glass.bottom_width / 2), y: glass.height }
  var all: List<(LegKind, Point)> = match way.edge {
    :bottom => [(:to_dash, landing(van, way.turn, way.edge)), (:along_dash, exit)]
    :top => [
      (:to_headliner, landing(van, way.turn, way.edge)),
      (:along_headliner, Point { x: sign * (glass.top_width / 2), y: 0 }),
      (:down_pillar, exit),
    ]
  }

  if way.turn != at {
    all.insert(0, (:aside(if way.turn.x < at.x { :left } else { :right }), way.turn))
  }

  all
}

// The distance is rounded up, so that a leg always reaches.
fn distance(from: Point, to: Point) -> Size {
  claim spans(result, from, to)

  square = (to.x - from.x) * (to.x - from.x) + (to.y - from.y) * (to.y - from.y)
  var length: Size = F64(square).sqrt().to_int() else panic("a square isn't negative")
  while length * length < square { length += 1 }
  length
}
