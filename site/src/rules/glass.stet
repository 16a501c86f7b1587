// The windshield, which is taken to be a flat trapezoid.
import json { Json }
import ./geometry { Rect }

pub const tallest = 1400

pub type Width = Int where 600 <= it <= 2600, "Enter 600 to 2600 mm."
pub type Height = Int where 300 <= it <= tallest, "Enter 300 to 1400 mm."
pub type Slope = Int where 20 <= it <= 90, "Enter 20 to 90 degrees."
pub type TintDepth = Int where 0 <= it <= 600, "Enter 0 to 600 mm."

// A distance to the right of the centerline. It's negative on the left.
pub type Across = Int where -1300 <= it <= 1300, "Enter -1300 to 1300 mm."

pub table Side | sign: Int {
  left         | -1
  right        | 1
}

// The height and the tinted band are measured along the glass, and the slope is from level.
pub data Glass is Json {
  top_width: Width,
  bottom_width: Width,
  height: Height,
  slope: Slope,
  tint: TintDepth,
}

pub spec fn Glass.has(self, x: Int, y: Int) -> Bool {
  opaque
  0 <= y <= @height and 2 * x.abs() * @height <= @top_width * (@height - y) + @bottom_width * y
}

pub spec fn Glass.is_tinted(self, y: Int) -> Bool { @tint > 0 and 0 <= y <= @tint }

pub fn Glass.widest(self) -> Int { max(@top_width, @bottom_width) }

pub fn Glass.holds(self, rect: Rect) -> Bool {
  claim result == every x: Int, y: Int {
    if rect.has(x, y) { @has(x, y) }
  }

  farthest = if rect.left.abs() > rect.right.abs() { rect.left } else { rect.right }

  // The glass has no notches, so the two corners farthest from the centerline settle it.
  prove rect.has(farthest, rect.top) and rect.has(farthest, rect.bottom)
  @reaches(farthest, rect.top) and @reaches(farthest, rect.bottom)
}

fn Glass.reaches(self, x: Int, y: Int) -> Bool {
  claim result == @has(x, y)

  0 <= y <= @height
    and 2 * x.abs() * @height <= @top_width * @height + (@bottom_width - @top_width) * y
}

test "the glass narrows toward its top" {
  glass = Glass { top_width: 1000, bottom_width: 1400, height: 800, slope: 45, tint: 0 }
  expect glass.holds(Rect { left: -600, right: 600, top: 400, bottom: 800 })
  expect not glass.holds(Rect { left: -600, right: 0, top: 399, bottom: 800 })
  expect not glass.holds(Rect { left: 0, right: 0, top: 400, bottom: 801 })
}
