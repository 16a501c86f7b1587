// What a cable has to go around, which is the mirror and the fittings.
import ./geometry { Point, Rect }
import ./glass { Side }
import ./van { Name, Van }

// A cable keeps at least this many millimeters from an obstacle, across or down.
const gap = 10

// `fitting` is none for the mirror.
pub data Obstacle { fitting: Name?, rect: Rect }

// The mirror comes first, and then the fittings in the order listed.
pub fn obstacles_in(van: Van) -> List<Obstacle> {
  claim every obstacle: Obstacle { result.has(obstacle) == obstacle.is_in(van) }

  var all = List<Obstacle>()
  if van.mirror.area() is some(rect) { all.push(Obstacle { fitting: none, rect }) }
  for area in van.areas {
    if area.kind.bars_cable { all.push(Obstacle { fitting: area.name, rect: area.rect() }) }
  }

  all
}

pub spec fn Obstacle.is_in(self, van: Van) -> Bool {
  name = @fitting else return van.mirror.area() == some(@rect)
  any area in van.areas {
    area.kind == :fitting and area.name == name and area.rect() == @rect
  }
}

// How far across a cable has to be to pass on this side.
pub fn Obstacle.beside(self, side: Side) -> Int {
  claim result == if side == :left { @rect.left - 10 } else { @rect.right + 10 }

  if side == :left { @rect.left - gap } else { @rect.right + gap }
}

// Whether some point of a straight stretch is less than 10 mm away, both across and down. A stretch
// that slants is followed exactly, so that no warning names something that it's clear of.
pub spec fn Obstacle.crowds(self, from: Point, to: Point) -> Bool {
  opaque
  any share: Int, whole: Int { @crowds_at(from, to, share, whole) }
}

// The same for the one point that's `share` parts in `whole` of the way.
pub spec fn Obstacle.crowds_at(self, from: Point, to: Point, share: Int, whole: Int) -> Bool {
  0 <= share <= whole
    and is_within(@rect.left - 10, @rect.right + 10, from.x, to.x, share, whole)
    and is_within(@rect.top - 10, @rect.bottom + 10, from.y, to.y, share, whole)
}

pub spec fn is_within(low: Int, high: Int, from: Int, to: Int, share: Int, whole: Int) -> Bool {
  low * whole < from * whole + (to - from) * share < high * whole
}

pub fn Obstacle.blocks(self, from: Point, to: Point) -> Bool {
  claim result == @crowds(from, to)

  room = @rect.grown(gap)
  Crossing(room.left, room.right, from.x, to.x).meets(Crossing(room.top, room.bottom, from.y, to.y))
}

// A stretch goes `length` in one direction, across or down. In that direction, it's too near once
// it has gone more than `enters`, and until it has gone `leaves`.
data Crossing { length: Size, enters: Int, leaves: Int } where enters < leaves

fn Crossing.new(low: Int, high: Int, from: Int, to: Int) -> Crossing {
  require low < high

  if from <= to {
    Crossing { length: to - from, enters: low - from, leaves: high - from }
  } else {
    Crossing { length: from - to, enters: from - high, leaves: from - low }
  }
}

// Whether the stretch is too near in both directions at once.
fn Crossing.meets(self, other: Crossing) -> Bool {
  @happens() and other.happens() and @enters_before(other) and other.enters_before(self)
}

fn Crossing.happens(self) -> Bool { @enters < @length and @leaves > 0 }

// Whether this one begins before the other has ended.
fn Crossing.enters_before(self, other: Crossing) -> Bool {
  @length == 0 or other.length == 0 or @enters * other.length < other.leaves * @length
}
