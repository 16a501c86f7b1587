// The eye positions on the straight line between two drivers' eyes.
//
// The line is cut into pieces, and each piece stands for the whole millimeters all around it. So no
// eye slips between two pieces, and whichever way an eye is rounded, it's still protected.
import ./cone { Cone }
import ./geometry { Point, Rect, ratio_scale }
import ./van { ExactEye, Eye, Van }

// Even the longest line's pieces are under a millimeter.
const pieces = 4096

// Where a piece ends is counted in this many parts to the millimeter.
const fine_scale = ratio_scale * pieces

pub data Line { from: ExactEye, to: ExactEye }

pub spec fn Line.has(self, eye: Eye) -> Bool { @has_among(eye, 0, pieces) }

spec fn Line.has_among(self, eye: Eye, first: Int, end: Int) -> Bool {
  any piece in first..end { @is_beside(eye, piece, piece + 1) }
}

// Whether the eye is less than a millimeter outside the box around these pieces.
spec fn Line.is_beside(self, eye: Eye, first: Int, end: Int) -> Bool {
  is_in_span(eye.over.x, @from.x, @to.x, first, end)
    and is_in_span(eye.over.y, @from.y, @to.y, first, end)
    and is_in_span(eye.inward, @from.inward, @to.inward, first, end)
}

spec fn is_in_span(whole: Int, from: Int, to: Int, first: Int, end: Int) -> Bool {
  opaque
  (start, stop) = (from * pieces + (to - from) * first, from * pieces + (to - from) * end)
  min(start, stop) - fine_scale < whole * fine_scale < max(start, stop) + fine_scale
}

// Whether an eye's view takes in any of a block, which stands `depth` in from a rectangle of glass.
pub spec fn is_in_sight(cone: Cone, eye: Eye, rect: Rect, depth: Int) -> Bool {
  opaque
  any x: Int, y: Int, inward: Int {
    rect.has(x, y)
      and 0 <= inward <= depth
      and cone.sees(x - eye.over.x, y - eye.over.y, inward - eye.inward)
  }
}

// Whether the line runs from one driver to a later one, who both look through the glass.
pub spec fn Line.joins_drivers(self, van: Van) -> Bool {
  opaque
  any later in 0..van.drivers.size {
    any earlier in 0..later { line_between(van, earlier, later) == some(self) }
  }
}

pub fn lines(van: Van) -> List<Line> {
  claim every line in result { line.joins_drivers(van) }
  claim every line: Line {
    if line.joins_drivers(van) { result.has(line) }
  }

  var all = List<Line>()
  for later in 0..van.drivers.size {
    for earlier in 0..later {
      invariant every line in all { line.joins_drivers(van) }
      invariant every done in 0..later { has_lines_to(done, done, all, van) }
      invariant has_lines_to(later, earlier, all, van)

      if line_between(van, earlier, later) is some(line) { all.push(line) }
    }
  }

  all
}

// Whether the list has every line to this driver from the first `count` drivers.
spec fn has_lines_to(later: Size, count: Size, all: [Line], van: Van) -> Bool {
  every earlier in 0..count {
    if line_between(van, earlier, later) is some(line) { all.has(line) }
  }
}

pub fn line_between(van: Van, earlier: Size, later: Size) -> Line? {
  (first, second) = (van.drivers[earlier], van.drivers[later])
  if not first.looks_through(van.glass) or not second.looks_through(van.glass) { return none }
  Line { from: first.exact_eye(van.glass), to: second.exact_eye(van.glass) }
}

pub fn Line.sees(self, cone: Cone, rect: Rect, depth: Size) -> Bool {
  claim result == any eye: Eye { @has(eye) and is_in_sight(cone, eye, rect, depth) }

  @sees_from(cone, rect, depth, 0, pieces)
}

// A run of pieces is cut in half until the box around it is clear, or one piece is found to see.
fn Line.sees_from(self, cone: Cone, rect: Rect, depth: Size, first: Int, end: Int) -> Bool {
  require first < end
  claim result == any eye: Eye {
    @has_among(eye, first, end) and is_in_sight(cone, eye, rect, depth)
  }

  prove every eye: Eye, piece: Int {
    if first <= piece < end and @is_beside(eye, piece, piece + 1) { @is_beside(eye, first, end) }
  } by {
    // The box around a run of pieces holds each piece's box, in all three directions.
    span_has_piece(eye.over.x, @from.x, @to.x, first, piece, end)
    span_has_piece(eye.over.y, @from.y, @to.y, first, piece, end)
    span_has_piece(eye.inward, @from.inward, @to.inward, first, piece, end)
  }

  if not @around(first, end).sees(cone, rect, depth) { return false }
  if end == first + 1 { return true }

  // The middle piece is tried first, since what's in view is usually well in view.
  middle = first + (end - first) / 2
  @around(middle, middle + 1).sees(cone, rect, depth)
    or @sees_from(cone, rect, depth, first, middle)
    or @sees_from(cone, rect, depth, middle, end)
}

// Every eye that's over this part of the glass, and from `nearest` to `farthest` in from it.
data EyeBox { over: Rect, nearest: Int, farthest: Int } where nearest <= farthest

spec fn EyeBox.has(self, eye: Eye) -> Bool {
  @over.has(eye.over.x, eye.over.y) and @nearest <= eye.inward <= @farthest
}

fn Line.around(self, first: Int, end: Int) -> EyeBox {
  claim every eye: Eye { result.has(eye) == @is_beside(eye, first, end) }

  (left, right) = span(@from.x, @to.x, first, end)
  (top, bottom) = span(@from.y, @to.y, first, end)
  (nearest, farthest) = span(@from.inward, @to.inward, first, end)
  EyeBox { over: Rect { left, right, top, bottom }, nearest, farthest }
}

fn span(from: Int, to: Int, first: Int, end: Int) -> (Int, Int) {
  claim result.0 <= result.1
  claim every whole: Int {
    (result.0 <= whole <= result.1) == is_in_span(whole, from, to, first, end)
  }

  (start, stop) = (from * pieces + (to - from) * first, from * pieces + (to - from) * end)
  (min(start, stop).floor_div(fine_scale), max(start, stop).ceil_div(fine_scale))
}

// A box of eyes sees as much as one eye does of a block that's larger by the size of the box.
fn EyeBox.sees(self, cone: Cone, rect: Rect, depth: Size) -> Bool {
  claim result == any eye: Eye { @has(eye) and is_in_sight(cone, eye, rect, depth) }

  aside = max(0, max(rect.left - @over.right, @over.left - rect.right))
  section = Rect {
    left: -@farthest,
    right: depth - @nearest,
    top: rect.top - @over.bottom,
    bottom: rect.bottom - @over.top,
  }

  // Each point of that larger block is some part of the real one, as some eye in the box sees it.
  prove every inward: Int, down: Int {
    if section.has(inward, down) and cone.sees(aside, down, inward) {
      any eye: Eye { @has(eye) and is_in_sight(cone, eye, rect, depth) }
    }
  } by {
    over = Point { x: rect.left.clamp(@over.left, @over.right), y: max(@over.top, rect.top - down) }
    eye = Eye { over, inward: max(@nearest, -inward) }
    part = Point { x: over.x.clamp(rect.left, rect.right), y: over.y + down }
    sights(cone, eye, rect, depth, part, eye.inward + inward)
  }

  cone.meets(aside, section)
}

proof fn sights(cone: Cone, eye: Eye, rect: Rect, depth: Int, part: Point, inward: Int) {
  require rect.has(part.x, part.y) and 0 <= inward <= depth
  require cone.sees(part.x - eye.over.x, part.y - eye.over.y, inward - eye.inward)
  claim is_in_sight(cone, eye, rect, depth)
}

proof fn span_has_piece(whole: Int, from: Int, to: Int, first: Int, piece: Int, end: Int) {
  require first <= piece < end and is_in_span(whole, from, to, piece, piece + 1)
  claim is_in_span(whole, from, to, first, end)
}

// Whether this is less than a millimeter from the place that's `share` parts in `whole` of the way.
pub spec fn rounds_to(rounded: Int, from: Int, to: Int, share: Int, whole: Int) -> Bool {
  opaque
  ((rounded * ratio_scale - from) * whole - (to - from) * share).abs() < ratio_scale * whole
}

pub spec fn Line.passes_near(self, eye: Eye, share: Int, whole: Int) -> Bool {
  0 <= share <= whole
    and rounds_to(eye.over.x, @from.x, @to.x, share, whole)
    and rounds_to(eye.over.y, @from.y, @to.y, share, whole)
    and rounds_to(eye.inward, @from.inward, @to.inward, share, whole)
}

// However finely the line is divided, its pieces leave out no eye.
pub proof fn has_every_eye(line: Line, eye: Eye, share: Int, whole: Int) {
  require line.passes_near(eye, share, whole)
  claim line.has(eye)

  // This piece has that place in it.
  piece = min(share * pieces / whole, pieces - 1)
  piece_has(eye.over.x, line.from.x, line.to.x, share, whole, piece)
  piece_has(eye.over.y, line.from.y, line.to.y, share, whole, piece)
  piece_has(eye.inward, line.from.inward, line.to.inward, share, whole, piece)
}

proof fn piece_has(rounded: Int, from: Int, to: Int, share: Int, whole: Int, piece: Int) {
  require whole > 0 and piece * whole <= share * pieces <= (piece + 1) * whole
  require rounds_to(rounded, from, to, share, whole)
  claim is_in_span(rounded, from, to, piece, piece + 1)

  mul_monotonic(piece * whole, share * pieces, (to - from).abs())
}

pub proof fn runs_both_ways(line: Line, eye: Eye, share: Int, whole: Int) {
  require line.passes_near(eye, share, whole)
  claim Line { from: line.to, to: line.from }.passes_near(eye, whole - share, whole)
}
