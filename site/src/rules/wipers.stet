// Which glass the wipers clear. The wiped area has notches and hollows, so a shape can have all of
// its corners on wiped glass and still cross dirt. The checks here answer for every point.
import json { Json }
import ./extremes { greatest_product, greatest_square, least_product, least_square }
import ./geometry { Angle, Point, Rect }
import ./glass { Across, Glass, Side }

pub type PivotDrop = Int where -200 <= it <= 400, "Enter -200 to 400 mm."
pub type Reach = Int where 200 <= it <= 1600, "Enter 200 to 1600 mm."
pub type BladeLength = Int where 100 <= it <= 1200, "Enter 100 to 1200 mm."
pub type RestAngle = Int where -30 <= it <= 90, "Enter -30 to 90 degrees."
pub type SweepAngle = Int where 10 <= it <= 180, "Enter 10 to 180 degrees."

// The pivot is `drop` below the glass's bottom edge, and `reach` from the blade's far tip. At rest,
// the arm points to the side `rests_to`, and `rest_angle` above level.
pub data Wiper is Json {
  across: Across,
  drop: PivotDrop,
  reach: Reach,
  blade: BladeLength,
  rests_to: Side,
  rest_angle: RestAngle,
  sweep_angle: SweepAngle,
}

// The part of a ring that one blade clears. It runs counterclockwise from `from` to `to`.
pub data Sweep { pivot: Point, inner: Size, outer: Size, from: Angle, to: Angle }

// A blade that's longer would reach past its own pivot, so one of the two was measured wrongly.
pub fn Wiper.is_possible(self) -> Bool { @blade <= @reach }

// Where the sweep begins, in degrees counterclockwise from pointing right.
pub fn Wiper.first_angle(self) -> Int {
  match @rests_to {
    :right => @rest_angle
    :left => 180 - @rest_angle - @sweep_angle
  }
}

// Where the arm points at rest, measured in the same way.
pub fn Wiper.parked_angle(self) -> Int {
  match @rests_to {
    :right => @rest_angle
    :left => 180 - @rest_angle
  }
}

pub fn Wiper.sweep(self, glass: Glass) -> Sweep {
  Sweep {
    pivot: Point { x: @across, y: glass.height + @drop },
    inner: max(0, @reach - @blade),
    outer: @reach,
    from: Angle.of_degrees(@first_angle()),
    to: Angle.of_degrees(@first_angle() + @sweep_angle),
  }
}

pub spec fn Sweep.has(self, x: Int, y: Int) -> Bool {
  (right, up) = (x - @pivot.x, @pivot.y - y)
  @is_in_ring(right, up) and turn(@from, right, up) >= 0 and turn(@to, right, up) <= 0
}

spec fn Sweep.is_in_ring(self, right: Int, up: Int) -> Bool {
  opaque
  @inner * @inner <= right * right + up * up <= @outer * @outer
}

// This is positive for a point that's counterclockwise from the arm.
spec fn turn(arm: Angle, right: Int, up: Int) -> Int {
  opaque
  arm.cos * up - arm.sin * right
}

pub spec fn is_swept(sweeps: [Sweep], x: Int, y: Int) -> Bool {
  opaque
  any sweep in sweeps { sweep.has(x, y) }
}

// Whether the blades clear all of the rectangle between them. One that no one blade clears is cut
// in half, until each piece is cleared or a dirty point turns up.
pub fn clear_together(sweeps: [Sweep], rect: Rect) -> Bool {
  claim result == every x: Int, y: Int {
    if rect.has(x, y) { is_swept(sweeps, x, y) }
  }

  if sweeps.any(sweep => sweep.clears(rect)) { return true }
  if rect.is_point() {
    // This is the dirty point.
    prove rect.has(rect.left, rect.top) and not is_swept(sweeps, rect.left, rect.top)
    return false
  }

  (first, second) = rect.halves()
  clear_together(sweeps, first) and clear_together(sweeps, second)
}

fn Sweep.clears(self, rect: Rect) -> Bool {
  claim if result {
    every x: Int, y: Int {
      if rect.has(x, y) { @has(x, y) }
    }
  }

  claim if rect.is_point() { result == @has(rect.left, rect.top) }

  (left, right) = (rect.left - @pivot.x, rect.right - @pivot.x)
  (low, high) = (@pivot.y - rect.bottom, @pivot.y - rect.top)
  @ring_holds(left, right, low, high)
    and least_turn(@from, left, right, low, high) >= 0
    and greatest_turn(@to, left, right, low, high) <= 0
}

fn Sweep.ring_holds(self, left: Int, right: Int, low: Int, high: Int) -> Bool {
  claim if result {
    every x in left..=right, up in low..=high { @is_in_ring(x, up) }
  }

  claim if left == right and low == high { result == @is_in_ring(left, low) }

  greatest_square(left, right) + greatest_square(low, high) <= @outer * @outer
    and least_square(left, right) + least_square(low, high) >= @inner * @inner
}

fn least_turn(arm: Angle, left: Int, right: Int, low: Int, high: Int) -> Int {
  claim every x in left..=right, up in low..=high { result <= turn(arm, x, up) }
  claim if left == right and low == high { result == turn(arm, left, low) }

  least_product(arm.cos, low, high) - greatest_product(arm.sin, left, right)
}

fn greatest_turn(arm: Angle, left: Int, right: Int, low: Int, high: Int) -> Int {
  claim every x in left..=right, up in low..=high { turn(arm, x, up) <= result }
  claim if left == right and low == high { result == turn(arm, left, low) }

  greatest_product(arm.cos, low, high) - least_product(arm.sin, left, right)
}
