// The cable's route from the camera to the power point. It goes to the nearer of the glass's top
// and bottom edges, and keeps to the trim from there.
import ./geometry { Point }
import ./kit { Slack }
import ./van { Van }

// Cable is cut to a whole number of these, in millimeters.
pub const cut_step = 100

pub type LegKind =
  | to_headliner
  | along_headliner
  | down_pillar
  | to_dash
  | along_dash
  | to_power
  | slack

pub data Leg { kind: LegKind, length: Size }

// `route` has the bends, from the camera to the corner where the cable leaves the glass.
pub data Cable { route: List<Point>, legs: List<Leg>, length: Int }

pub fn Cable.new(van: Van, slack: Slack, at: Point) -> Cable {
  // The cable is never shorter than its legs, and is rounded up no further than it has to be.
  spec needed = result.legs.sum(leg => leg.length)
  claim needed <= result.length < needed + cut_step

  var route: List<Point> = [at], legs = List<Leg>(), from = at
  for (kind, to) in bends(van, at) {
    legs.push(Leg { kind, length: distance(from, to) })
    route.push(to)
    from = to
  }

  legs.push(Leg { kind: :to_power, length: van.power.run })
  legs.push(Leg { kind: :slack, length: slack })
  length = legs.sum(leg => leg.length).ceil_div(cut_step) * cut_step
  Cable { route, legs, length }
}

fn bends(van: Van, at: Point) -> List<(LegKind, Point)> {
  (glass, sign) = (van.glass, van.power.side.sign)
  (top, bottom) = (glass.top_width / 2, glass.bottom_width / 2)
  exit = Point { x: sign * bottom, y: glass.height }
  if 2 * at.y > glass.height {
    return [
      (:to_dash, Point { x: at.x.clamp(-bottom, bottom), y: glass.height }),
      (:along_dash, exit),
    ]
  }

  [
    (:to_headliner, Point { x: at.x.clamp(-top, top), y: 0 }),
    (:along_headliner, Point { x: sign * top, y: 0 }),
    (:down_pillar, exit),
  ]
}

// The distance is rounded up, so that a leg always reaches.
fn distance(from: Point, to: Point) -> Size {
  claim result * result >= (to.x - from.x) * (to.x - from.x) + (to.y - from.y) * (to.y - from.y)

  square = (to.x - from.x) * (to.x - from.x) + (to.y - from.y) * (to.y - from.y)
  var length: Size = F64(square).sqrt().to_int() else panic("a square isn't negative")
  while length * length < square { length += 1 }
  length
}
