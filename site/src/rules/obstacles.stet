// What a cable has to go around, which is the mirror and the fittings.
import ./geometry { Point, Rect }
import ./glass { Side }
import ./names { Name }
import ./van { Van }

// A cable keeps at least this many millimeters from an obstacle, across or down.
const gap = 10

// `fitting` is none for the mirror.
pub data Obstacle { fitting: Name?, rect: Rect }

// The mirror comes first, and then the fittings in the order listed.
pub fn obstacles_in(van: Van) -> List<Obstacle> {
  claim every obstacle: Obstacle { result.has(obstacle) == obstacle.is_in(van) }

  var all = List<Obstacle>()
  if van.mirror.rect() is some(rect) { all.push(Obstacle { fitting: none, rect }) }
  for area in van.areas {
    if area.kind.bars_cable { all.push(Obstacle { fitting: area.name, rect: area.rect() }) }
  }

  all
}

pub spec fn Obstacle.is_in(self, van: Van) -> Bool {
  name = @fitting else return van.mirror.rect() == some(@rect)
  any area in van.areas {
    area.kind == :fitting and area.name == name and area.rect() == @rect
  }
}

// How far across a cable has to be to pass on this side.
pub fn Obstacle.beside(self, side: Side) -> Int {
  claim result == if side == :left { @rect.left - 10 } else { @rect.right + 10 }

  if side == :left { @rect.left - gap } else { @rect.right + gap }
}

// The point of a stretch that's `share` parts in `whole` of the way along it.
pub spec data Fraction { share: Int, whole: Int }

// Whether some point of a straight stretch is less than 10 mm away, both across and down. A stretch
// that slants is followed exactly, so that no warning names something that it's clear of.
pub spec fn Obstacle.crowds(self, from: Point, to: Point) -> Bool {
  opaque
  any part: Fraction { @crowds_at(from, to, part) }
}

pub spec fn Obstacle.crowds_at(self, from: Point, to: Point, part: Fraction) -> Bool {
  0 <= part.share <= part.whole
    and is_within(@rect.left - 10, @rect.right + 10, from.x, to.x, part)
    and is_within(@rect.top - 10, @rect.bottom + 10, from.y, to.y, part)
}

pub spec fn is_within(low: Int, high: Int, from: Int, to: Int, part: Fraction) -> Bool {
  opaque
  low * part.whole < from * part.whole + (to - from) * part.share < high * part.whole
}

pub fn Obstacle.blocks(self, from: Point, to: Point) -> Bool {
  claim result == @crowds(from, to)

  room = @rect.grown(gap)
  across = Crossing(room.left, room.right, from.x, to.x)
  down = Crossing(room.top, room.bottom, from.y, to.y)

  // The two directions overlap in time just when some one point is too near in both.
  spec do_meet = is_in_time(across, down) and is_in_time(down, across)
  prove if do_meet { @crowds(from, to) } by { meet_at_a_point(across, down) }
  prove every part: Fraction {
    if @crowds_at(from, to, part) { do_meet }
  }

  across.meets(down)
}

// A stretch goes `length` in one direction, across or down. In that direction, it's too near once
// it has gone more than `enters`, and until it has gone `leaves`.
data Crossing { length: Size, enters: Int, leaves: Int } where enters < leaves

fn Crossing.new(low: Int, high: Int, from: Int, to: Int) -> Crossing {
  require low < high
  claim every part: Fraction { result.has(part) == is_within(low, high, from, to, part) }

  if from <= to {
    Crossing { length: to - from, enters: low - from, leaves: high - from }
  } else {
    Crossing { length: from - to, enters: from - high, leaves: from - low }
  }
}

// Whether the stretch is too near in both directions at once.
fn Crossing.meets(self, other: Crossing) -> Bool {
  claim result == (is_in_time(self, other) and is_in_time(other, self))

  @happens() and other.happens() and @enters_before(other) and other.enters_before(self)
}

fn Crossing.happens(self) -> Bool { @enters < @length and @leaves > 0 }

// Whether this one begins before the other has ended.
fn Crossing.enters_before(self, other: Crossing) -> Bool {
  @length == 0 or other.length == 0 or @enters * other.length < other.leaves * @length
}

spec fn Crossing.has(self, part: Fraction) -> Bool {
  opaque
  @enters * part.whole < @length * part.share < @leaves * part.whole
}

// What `happens` and `enters_before` work out, for numbers of any size.
spec fn is_in_time(first: Crossing, second: Crossing) -> Bool {
  first.enters < first.length
    and first.leaves > 0
    and (first.length == 0
      or second.length == 0
      or first.enters * second.length < second.leaves * first.length)
}

spec fn share_a_point(first: Crossing, second: Crossing, part: Fraction) -> Bool {
  0 <= part.share <= part.whole and first.has(part) and second.has(part)
}

// If they meet, they do just after the later one has begun.
proof fn meet_at_a_point(first: Crossing, second: Crossing) {
  require is_in_time(first, second) and is_in_time(second, first)
  claim any part: Fraction { share_a_point(first, second, part) }

  (a, b) = (max(first.length, 1), max(second.length, 1))
  part = Fraction {
    share: max(0, 2 * max(first.enters * b, second.enters * a) + 1),
    whole: 2 * a * b,
  }

  has_between(first, b, part)
  has_between(second, a, part)
}

proof fn has_between(crossing: Crossing, scale: Int, part: Fraction) {
  require crossing.enters < crossing.length and crossing.leaves > 0
  require scale > 0 and part.whole == 2 * max(crossing.length, 1) * scale
  require 2 * crossing.enters * scale < part.share < 2 * crossing.leaves * scale
  claim crossing.has(part)
}
