// The positions that a camera can have. Installers work with a tape measure, so they're 5 mm apart.
// Dragging and searching use this one grid, so no drag can find a position that the search missed.
import ./checks
import ./geometry { Point }
import ./glass { Glass }
import ./requirements
import ./scene { Scene }

pub const step = 5

pub fn is_on_grid(at: Point) -> Bool {
  // Other claims call this, so a coarser grid would have them say less.
  claim result == (at.x % 5 == 0 and at.y % 5 == 0)

  at.x % step == 0 and at.y % step == 0
}

// The nearest position that's within the glass's overall width and height.
pub fn snap(at: Point, glass: Glass) -> Point {
  claim is_on_grid(result)

  // The page snaps a template's position before judging it, so that mustn't move it.
  claim if is_on_grid(at) and 2 * at.x.abs() <= glass.widest() and 0 <= at.y <= glass.height {
    result == at
  }

  columns = glass.widest() / 2 / step
  Point {
    x: (at.x + step / 2).floor_div(step).clamp(-columns, columns) * step,
    y: (at.y + step / 2).floor_div(step).clamp(0, glass.height / step) * step,
  }
}

// Every position where the camera's body is on the glass.
pub fn candidates(scene: Scene) -> List<Point> {
  claim every at in result { is_candidate(scene, at) }
  claim every at: Point {
    if is_candidate(scene, at) { result.has(at) }
  }

  glass = scene.van.glass
  prove every at: Point {
    if is_candidate(scene, at) {
      2 * at.x.abs() <= glass.widest() and 0 <= at.y <= glass.height
    }
  } by {
    stays_in_bounds(scene, at)
  }

  columns = glass.widest() / 2 / step
  var found = List<Point>()
  for row in 0..=glass.height / step {
    invariant every at: Point {
      if is_candidate(scene, at) and at.y < row * step { found.has(at) }
    }

    for column in -columns..=columns {
      invariant every at: Point {
        is_done = at.y < row * step or (at.y == row * step and at.x < column * step)
        if is_candidate(scene, at) and is_done { found.has(at) }
      }

      position = Point { x: column * step, y: row * step }
      if checks.keeps(scene, position, :on_glass) { found.push(position) }
    }
  }

  found
}

pub spec fn is_candidate(scene: Scene, at: Point) -> Bool {
  is_on_grid(at) and requirements.body_is_on_glass(scene, at)
}

proof fn stays_in_bounds(scene: Scene, at: Point) {
  require requirements.body_is_on_glass(scene, at)
  claim 2 * at.x.abs() <= scene.van.glass.widest() and 0 <= at.y <= scene.van.glass.height

  prove requirements.is_near_body(scene, at, 20, at.x, at.y)
}

// A camera does best high up and near the middle, so the best position has the least of this.
pub fn distance_from_ideal(at: Point) -> Int { at.x * at.x + at.y * at.y }
