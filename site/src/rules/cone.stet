// What a lens or an eye sees as it looks level and straight ahead: a pyramid with four sides.
//
// A point is given by how far it is from the pyramid's tip, in the glass's own directions. Those
// are `right`, `down` along the glass, and `inward` at right angles to it, into the cab.
import json { Json }
import ./extremes { greatest_product }
import ./geometry { Angle, Point, Rect, ratio_scale, tangent }
import ./glass

pub type SideAngle = Int where 3 <= it <= 75, "Enter 3 to 75 degrees."
pub type TiltAngle = Int where 3 <= it <= 45, "Enter 3 to 45 degrees."

// How many degrees have to be seen to each side, above level and below level.
pub data FieldOfView is Json { side: SideAngle, up: TiltAngle, down: TiltAngle }

// A view that dips as steeply as the glass never meets it, so a footprint may have no end. It's
// followed for this many millimeters, which takes it off any windshield.
pub const footprint_limit = glass.tallest + 200

const squared_scale = ratio_scale * ratio_scale

// The weights of a sum that's positive on the inner side of one of the pyramid's faces.
data Face { down: Int, inward: Int }

spec fn Face.at(self, down: Int, inward: Int) -> Int {
  opaque
  @down * down + @inward * inward
}

// A section is a rectangle in the side view, whose x is `inward` and whose y is `down`.
fn Face.greatest(self, section: Rect) -> Int {
  claim every inward: Int, down: Int {
    if section.has(inward, down) { @at(down, inward) <= result }
  }

  claim if section.is_point() { result == @at(section.top, section.left) }

  greatest_product(@down, section.top, section.bottom)
    + greatest_product(@inward, section.left, section.right)
}

pub type Cone { ceiling: Face, floor: Face, walls: Face }

// A point is `down * cos - inward * sin` ahead of the tip, and `down * sin + inward * cos` below
// it. Each face compares one of those with the other.
pub fn Cone.new(field: FieldOfView, slope: glass.Slope) -> Cone {
  Angle { cos, sin } = Angle.of_degrees(slope)
  (side, up, down) = (tangent(field.side), tangent(field.up), tangent(field.down))
  Cone {
    ceiling: Face { down: up * cos + ratio_scale * sin, inward: ratio_scale * cos - up * sin },
    floor: Face { down: down * cos - ratio_scale * sin, inward: -ratio_scale * cos - down * sin },
    walls: Face { down: side * cos, inward: -side * sin },
  }
}

pub spec fn Cone.sees(self, right: Int, down: Int, inward: Int) -> Bool {
  @ceiling.at(down, inward) >= 0
    and @floor.at(down, inward) >= 0
    and @walls.at(down, inward) >= right.abs() * squared_scale
}

// A cone has no gaps, so its middle passes through every row between two that it sees.
pub proof fn sees_between(cone: Cone, upper: Point, lower: Point, row: Int, inward: Int) {
  require cone.sees(upper.x, upper.y, inward) and cone.sees(lower.x, lower.y, inward)
  require upper.y <= row <= lower.y
  claim cone.sees(0, row, inward)
}

// At most how far to each side the cone reaches within a section, or none if it's sure to miss it.
// For a single point, that's exact.
fn Cone.reach(self, section: Rect) -> Int? {
  claim if result is some(reach) { reach >= 0 }
  claim every right: Int, inward: Int, down: Int {
    if section.has(inward, down) and @sees(right, down, inward) { right.abs() <= (result else -1) }
  }

  claim every right: Int {
    if section.is_point() and right.abs() <= (result else -1) {
      @sees(right, section.top, section.left)
    }
  }

  if @ceiling.greatest(section) < 0 or @floor.greatest(section) < 0 { return none }
  room = @walls.greatest(section)
  if room < 0 { none } else { room / squared_scale }
}

// Where the cone passes through glass that's `gap` away from its tip.
pub fn Cone.footprint(self, gap: Size) -> List<Rect> {
  claim every x: Int, y: Int {
    if y.abs() <= footprint_limit and @sees(x, y, -gap) {
      any strip in result { strip.has(x, y) }
    }
  }

  claim every strip in result { @sees_all(strip, gap) }

  var strips = List<Rect>()
  for y in -footprint_limit..=footprint_limit {
    invariant every x: Int, row: Int {
      if -footprint_limit <= row < y and @sees(x, row, -gap) {
        any strip in strips { strip.has(x, row) }
      }
    }

    reach = @reach(Rect { left: -gap, right: -gap, top: y, bottom: y }) else continue
    strips.push(Rect { left: -reach, right: reach, top: y, bottom: y })
  }

  strips
}

pub spec fn Cone.sees_all(self, strip: Rect, gap: Int) -> Bool {
  every x: Int, y: Int {
    if strip.has(x, y) { y.abs() <= footprint_limit and @sees(x, y, -gap) }
  }
}

// Whether the cone takes in any point of a section that stands `right` of its tip.
pub fn Cone.meets(self, right: Int, section: Rect) -> Bool {
  claim result
    == any inward: Int, down: Int { section.has(inward, down) and @sees(right, down, inward) }

  reach = @reach(section) else return false
  if right.abs() > reach { return false }
  if section.is_point() { return true }

  // The far half is tried first, since a camera's lower corner is what usually hangs into view.
  (near, far) = section.halves()
  @meets(right, far) or @meets(right, near)
}
