// A wiper at rest, which is taken to be the straight line from its pivot to its tip.
import ./extremes { greatest_product, least_product, least_square }
import ./geometry { Angle, Point, Rect, ratio_scale, unscaled }
import ./glass { Glass }
import ./wipers { Wiper }

pub data Arm { pivot: Point, angle: Angle, length: Size }

pub fn Arm.new(wiper: Wiper, glass: Glass) -> Arm {
  claim result.stands_for(wiper, glass)

  Arm {
    pivot: wiper.sweep(glass).pivot,
    angle: Angle.of_degrees(wiper.parked_angle()),
    length: wiper.reach,
  }
}

pub spec fn Arm.stands_for(self, wiper: Wiper, glass: Glass) -> Bool {
  @pivot.x == wiper.across
    and @pivot.y == glass.height + wiper.drop
    and @angle == Angle.of_degrees(wiper.parked_angle())
    and @length == wiper.reach
}

// Whether a point is within `margin` of the arm, which is followed a millimeter at a time.
pub spec fn Arm.is_near(self, x: Int, y: Int, margin: Int) -> Bool {
  any out in 0..=@length { @is_near_at(out, x, y, margin) }
}

pub spec fn Arm.is_near_at(self, out: Int, x: Int, y: Int, margin: Int) -> Bool {
  opaque
  (right, down) = (x - @x_at(out), y - @y_at(out))
  right * right + down * down <= margin * margin
}

spec fn Arm.x_at(self, out: Int) -> Int {
  @pivot.x + (@angle.cos * out + ratio_scale / 2).floor_div(ratio_scale)
}

spec fn Arm.y_at(self, out: Int) -> Int {
  @pivot.y - (@angle.sin * out + ratio_scale / 2).floor_div(ratio_scale)
}

// Nothing outside this rectangle is near the arm.
pub fn Arm.surroundings(self, margin: Size) -> Rect {
  claim every x: Int, y: Int {
    if @is_near(x, y, margin) { result.has(x, y) }
  }

  prove every out: Int, x: Int, y: Int {
    if @is_near_at(out, x, y, margin) {
      (x - @x_at(out)).abs() <= margin and (y - @y_at(out)).abs() <= margin
    }
  }

  @around(0, @length).grown(margin)
}

pub fn Arm.comes_near(self, rect: Rect, margin: Size) -> Bool {
  claim result == any x: Int, y: Int { rect.has(x, y) and @is_near(x, y, margin) }

  @part_comes_near(0, @length, rect, margin)
}

// The arm is cut in half until the rectangle around a part is far enough away, or is one point.
fn Arm.part_comes_near(self, first: Int, last: Int, rect: Rect, margin: Size) -> Bool {
  require first <= last
  claim result == any out: Int, x: Int, y: Int {
    first <= out <= last and rect.has(x, y) and @is_near_at(out, x, y, margin)
  }

  part = @around(first, last)
  across = least_square(rect.left - part.right, rect.right - part.left)
  along = least_square(rect.top - part.bottom, rect.bottom - part.top)
  if across + along > margin * margin {
    prove every out: Int, x: Int, y: Int {
      if first <= out <= last and rect.has(x, y) { not @is_near_at(out, x, y, margin) }
    } by {
      (right, down) = (x - @x_at(out), y - @y_at(out))
      prove across <= right * right and along <= down * down
    }

    return false
  }

  if first == last {
    // This is the rectangle's nearest point.
    spec (x, y) = (part.left.clamp(rect.left, rect.right), part.top.clamp(rect.top, rect.bottom))
    prove across == (x - part.left) * (x - part.left) and along == (y - part.top) * (y - part.top)
    prove rect.has(x, y) and @is_near_at(first, x, y, margin)
    return true
  }

  middle = first + (last - first) / 2
  @part_comes_near(first, middle, rect, margin) or @part_comes_near(middle + 1, last, rect, margin)
}

fn Arm.around(self, first: Int, last: Int) -> Rect {
  require first <= last
  claim every out in first..=last { result.has(@x_at(out), @y_at(out)) }
  claim if first == last { result.is_point() }

  Rect {
    left: @pivot.x + unscaled(least_product(@angle.cos, first, last)),
    right: @pivot.x + unscaled(greatest_product(@angle.cos, first, last)),
    top: @pivot.y - unscaled(greatest_product(@angle.sin, first, last)),
    bottom: @pivot.y - unscaled(least_product(@angle.sin, first, last)),
  }
}
