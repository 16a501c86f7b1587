// The geometry that laying out labels needs.
import ../rules/geometry { Point, Rect }

pub fn dot(at: Point) -> Rect { Rect.around(at, 0, 0) }

pub fn middle(box: Rect) -> Point {
  Point { x: (box.left + box.right) / 2, y: (box.top + box.bottom) / 2 }
}

pub fn distance(a: Point, b: Point) -> Int { (a.x - b.x).abs() + (a.y - b.y).abs() }
pub fn surrounds(outer: Rect, inner: Rect) -> Bool { outer.encloses(inner) and outer != inner }

// Whether the straight line between two points goes through the box.
pub fn crosses(from: Point, to: Point, box: Rect) -> Bool {
  if not Rect.spanning(from, to).touches(box) { return false }
  (across, down, center) = (to.x - from.x, to.y - from.y, middle(box))
  off_line = (center.x - from.x) * down - (center.y - from.y) * across
  2 * off_line.abs() <= box.width() * down.abs() + box.height() * across.abs()
}

// The grid that's made by running every edge of these boxes right across the rest.
pub fn cells(boxes: [Rect]) -> List<Rect> {
  xs = Set.of(boxes.flat_map(box => [box.left, box.right])).keys().sorted()
  ys = Set.of(boxes.flat_map(box => [box.top, box.bottom])).keys().sorted()
  var found = List<Rect>()
  for j in 1..ys.size {
    for i in 1..xs.size {
      found.push(Rect { left: xs[i - 1], right: xs[i], top: ys[j - 1], bottom: ys[j] })
    }
  }

  found
}

// Tiles the frame with boxes that are in line with this one.
pub fn places(box: Rect, frame: Rect) -> List<Rect> {
  (width, height) = (box.width(), box.height())
  first_left = frame.left + (box.left - frame.left).floor_mod(width + 1)
  first_top = frame.top + (box.top - frame.top).floor_mod(height + 1)
  var found = List<Rect>()
  for top in first_top..=frame.bottom - height by height + 1 {
    for left in first_left..=frame.right - width by width + 1 {
      found.push(Rect { left, right: left + width, top, bottom: top + height })
    }
  }

  found
}

// Finds room for the box if there's any at all, even between the tiles of `places`. A box that fits
// can be slid up and left until it meets something, so only those places need be tried.
pub fn squeeze_in(box: Rect, frame: Rect, taken: [Rect]) -> Rect? {
  for top in [frame.top] + taken.map(it => it.bottom + 1) {
    for left in [frame.left] + taken.map(it => it.right + 1) {
      place = box.moved(Point { x: left - box.left, y: top - box.top })
      if frame.encloses(place) and not touches_any(place, taken) { return place }
    }
  }

  none
}

pub fn touches_any(box: Rect, others: [Rect]) -> Bool { others.any(other => other.touches(box)) }

test "a line crosses a box that's on its way, and not one that's beside or beyond it" {
  (from, to) = (Point { x: 0, y: 0 }, Point { x: 100, y: 50 })
  are_crossed = [(50, 25), (50, 39), (50, 41), (120, 60)].map(
    ((x, y)) => crosses(from, to, Rect.around(Point { x, y }, 20, 20))
  )
  expect are_crossed == [true, true, false, false]
}
