// Points and rectangles on the glass, as they're seen from inside the cab. x runs right from the
// centerline, and y runs down the glass from its top edge. Both count whole millimeters, so that
// every verdict is exact and can be proved.
import json { Json }

// Sines, cosines and tangents are kept as whole numbers of this many parts.
pub const ratio_scale = 10_000

pub data Point is Json { x: Int, y: Int }

// A rectangle includes its edges, so it may be a single row or a single point.
pub data Rect { left: Int, right: Int, top: Int, bottom: Int } where left <= right and top <= bottom

pub data Angle { cos: Int, sin: Int }

pub fn Angle.of_degrees(degrees: Int) -> Angle {
  radians = F64(degrees).to_radians()
  Angle { cos: scaled(radians.cos()), sin: scaled(radians.sin()) }
}

pub fn tangent(degrees: Int) -> Int { scaled(F64(degrees).to_radians().tan()) }

fn scaled(ratio: F64) -> Int {
  (ratio * F64(ratio_scale)).round().to_int() else panic("a right angle has no tangent")
}

// A length that was multiplied by a ratio, to the nearest millimeter.
pub fn unscaled(length: Int) -> Int { (length + ratio_scale / 2).floor_div(ratio_scale) }

// An odd size is rounded up, so the rectangle is never smaller than the thing that it stands for.
pub fn Rect.around(center: Point, width: Size, height: Size) -> Rect {
  (across, along) = ((width + 1) / 2, (height + 1) / 2)
  Rect {
    left: center.x - across,
    right: center.x + across,
    top: center.y - along,
    bottom: center.y + along,
  }
}

pub fn Rect.spanning(from: Point, to: Point) -> Rect {
  Rect {
    left: min(from.x, to.x),
    right: max(from.x, to.x),
    top: min(from.y, to.y),
    bottom: max(from.y, to.y),
  }
}

pub spec fn Rect.has(self, x: Int, y: Int) -> Bool { @left <= x <= @right and @top <= y <= @bottom }

pub fn Rect.width(self) -> Int { @right - @left }
pub fn Rect.height(self) -> Int { @bottom - @top }
pub fn Rect.is_point(self) -> Bool { @left == @right and @top == @bottom }

pub fn Rect.moved(self, by: Point) -> Rect {
  Rect { left: @left + by.x, right: @right + by.x, top: @top + by.y, bottom: @bottom + by.y }
}

pub fn Rect.grown(self, margin: Size) -> Rect {
  Rect {
    left: @left - margin,
    right: @right + margin,
    top: @top - margin,
    bottom: @bottom + margin,
  }
}

pub fn Rect.touches(self, other: Rect) -> Bool {
  spec corner = (max(@left, other.left), max(@top, other.top))
  claim result == (@has(corner.0, corner.1) and other.has(corner.0, corner.1))

  @left <= other.right and other.left <= @right and @top <= other.bottom and other.top <= @bottom
}

pub fn Rect.overlap(self, other: Rect) -> Rect? {
  if not @touches(other) { return none }
  Rect {
    left: max(@left, other.left),
    right: min(@right, other.right),
    top: max(@top, other.top),
    bottom: min(@bottom, other.bottom),
  }
}

pub fn Rect.encloses(self, inner: Rect) -> Bool {
  @left <= inner.left and inner.right <= @right and @top <= inner.top and inner.bottom <= @bottom
}

// Cuts the rectangle across its longer side.
pub fn Rect.halves(self) -> (Rect, Rect) {
  require not @is_point()
  claim every x: Int, y: Int { @has(x, y) == (result.0.has(x, y) or result.1.has(x, y)) }

  if @width() >= @height() {
    middle = @left + @width() / 2
    (Rect { ..self, right: middle }, Rect { ..self, left: middle + 1 })
  } else {
    middle = @top + @height() / 2
    (Rect { ..self, bottom: middle }, Rect { ..self, top: middle + 1 })
  }
}

expect Angle.of_degrees(30) == Angle { cos: 8660, sin: 5000 }
expect tangent(45) == ratio_scale
expect Rect.around(Point { x: 10, y: 20 }, 5, 4) == Rect { left: 7, right: 13, top: 18, bottom: 22 }
