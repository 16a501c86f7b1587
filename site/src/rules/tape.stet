// Where a tape in inches puts a template. An eighth of an inch can be enough to take a camera out
// of the workable area, so the rounded position is judged again, and so is its room for error.
import ./geometry { Point, Rect }
import ./inches
import ./requirements { passes }
import ./scene { Scene }
import ./survey

// This is the most that's within the 10 mm that `survey.leeway` looks for.
const most_spare_eighths = 3

// A position in eighths of an inch. `across` is negative on the left.
pub data Mark { across: Int, down: Int }

pub fn nearest_mark(at: Point) -> Mark {
  claim 2 * (127 * result.across - 40 * at.x).abs() < 127
  claim 2 * (127 * result.down - 40 * at.y).abs() < 127

  Mark { across: inches.nearest(at.x), down: inches.nearest(at.y) }
}

// The rules judge whole millimeters, so each one that's less than 1 mm from the square has to pass.
pub spec fn passes_within_eighths(scene: Scene, mark: Mark, eighths: Int) -> Bool {
  every near: Point {
    if is_reached(near.x, mark.across, eighths) and is_reached(near.y, mark.down, eighths) {
      passes(scene, near)
    }
  }
}

spec fn is_reached(millimeters: Int, middle: Int, eighths: Int) -> Bool {
  (40 * millimeters - 127 * middle).abs() < 127 * eighths + 40
}

// Each distance is the position's own, rounded up or down.
pub spec fn is_beside(mark: Mark, at: Point) -> Bool {
  (127 * mark.across - 40 * at.x).abs() < 127 and (127 * mark.down - 40 * at.y).abs() < 127
}

// The mark to print for a template's position. There's none if only a sliver of glass passes there.
pub fn mark_for(scene: Scene, at: Point) -> Mark? {
  claim if result is some(mark) {
    is_beside(mark, at) and passes_within_eighths(scene, mark, 0)
  } else {
    every other: Mark {
      not (is_beside(other, at) and passes_within_eighths(scene, other, 0))
    }
  }

  claim if passes_within_eighths(scene, nearest_mark(at), 0) { result == some(nearest_mark(at)) }

  // So no installer is sent for a metric tape if the template has 2 mm of room for error.
  claim if survey.passes_around(scene, at, 2) { result == some(nearest_mark(at)) }

  (left, right) = (inches.rounded_down(at.x), inches.rounded_up(at.x))
  (above, below) = (inches.rounded_down(at.y), inches.rounded_up(at.y))
  marks = [
    Mark { across: left, down: above },
    Mark { across: right, down: above },
    Mark { across: left, down: below },
    Mark { across: right, down: below },
  ]
  marks.filter(mark => has_spare_eighths(scene, mark, 0)).min_by(mark => offset(mark, at))
}

// Across and down together. That puts the four marks in the same order as a straight line would.
fn offset(mark: Mark, at: Point) -> Int {
  inches.parts_between(mark.across, at.x) + inches.parts_between(mark.down, at.y)
}

// How many eighths the camera can be stuck from this mark, across and down at once, and still pass.
pub fn spare_eighths(scene: Scene, mark: Mark) -> Size {
  claim result == 0 or passes_within_eighths(scene, mark, result)
  claim result <= 3 and (result == 3 or not passes_within_eighths(scene, mark, result + 1))

  for eighths in reverse 1..=most_spare_eighths {
    invariant eighths == 3 or not passes_within_eighths(scene, mark, eighths + 1)

    if has_spare_eighths(scene, mark, eighths) { return eighths }
  }

  0
}

fn has_spare_eighths(scene: Scene, mark: Mark, eighths: Size) -> Bool {
  claim result == passes_within_eighths(scene, mark, eighths)

  survey.passes_throughout(scene, Rect {
    left: inches.millimeters_rounded_down(mark.across - eighths),
    right: inches.millimeters_rounded_up(mark.across + eighths),
    top: inches.millimeters_rounded_down(mark.down - eighths),
    bottom: inches.millimeters_rounded_up(mark.down + eighths),
  })
}
