// The cable's route from the camera to the power point. It goes to the nearer of the glass's top
// and bottom edges, and keeps to the trim from there.
import ./geometry { Point }
import ./kit { Slack }
import ./van { Van }

// Cable is cut to a whole number of these, in millimeters.
pub const cut_step = 100

pub type LegKind =
  | to_headliner
  | along_headliner
  | down_pillar
  | to_dash
  | along_dash
  | to_power
  | slack

pub data Leg { kind: LegKind, length: Size }

// `route` has the bends, from the camera to the corner where the cable leaves the glass.
pub data Cable { route: List<Point>, legs: List<Leg>, length: Int }

// The route goes from the camera to the bottom corner on the power's side. Each stretch of it has a
// leg that's long enough, and after those come the run to the power and the slack.
pub spec fn Cable.reaches(self, van: Van, slack: Int, at: Point) -> Bool {
  (last, half) = (@route.size - 1, van.glass.bottom_width / 2)
  last >= 1
    and @route[0] == at
    and @route[last].x == (if van.power.side == :left { -half } else { half })
    and @route[last].y == van.glass.height
    and @legs.size == last + 2
    and (every i in 0..last { spans(@legs[i].length, @route[i], @route[i + 1]) })
    and @legs[last].length == van.power.run
    and @legs[last + 1].length == slack
}

spec fn spans(length: Int, from: Point, to: Point) -> Bool {
  opaque
  length * length >= (to.x - from.x) * (to.x - from.x) + (to.y - from.y) * (to.y - from.y)
}

pub fn Cable.new(van: Van, slack: Slack, at: Point) -> Cable {
  // The cable is never shorter than its legs, and is rounded up no further than it has to be.
  spec needed = result.legs.sum(leg => leg.length)
  claim needed <= result.length < needed + 100 and result.length % 100 == 0
  claim result.reaches(van, slack, at)

  var route: List<Point> = [at], legs = List<Leg>(), from = at
  for (kind, to) in bends(van, at) {
    legs.push(Leg { kind, length: distance(from, to) })
    route.push(to)
    from = to
  }

  legs.push(Leg { kind: :to_power, length: van.power.run })
  legs.push(Leg { kind: :slack, length: slack })
  length = legs.sum(leg => leg.length).ceil_div(cut_step) * cut_step
  Cable { route, legs, length }
}

fn bends(van: Van, at: Point) -> List<(LegKind, Point)> {
  (glass, sign) = (van.glass, van.power.side.sign)
  (top, bottom) = (glass.top_width / 2, glass.bottom_width / 2)
  exit = Point { x: sign * bottom, y: glass.height }
  if 2 * at.y > glass.height {
    return [
      (:to_dash, Point { x: at.x.clamp(-bottom, bottom), y: glass.height }),
      (:along_dash, exit),
    ]
  }

  [
    (:to_headliner, Point { x: at.x.clamp(-top, top), y: 0 }),
    (:along_headliner, Point { x: sign * top, y: 0 }),
    (:down_pillar, exit),
  ]
}

// The distance is rounded up, so that a leg always reaches.
fn distance(from: Point, to: Point) -> Size {
  claim spans(result, from, to)

  square = (to.x - from.x) * (to.x - from.x) + (to.y - from.y) * (to.y - from.y)
  var length: Size = F64(square).sqrt().to_int() else panic("a square isn't negative")
  while length * length < square { length += 1 }
  length
}
