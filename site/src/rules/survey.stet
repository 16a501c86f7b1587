// Tries every position in a van, and gives it one template or the reasons why it has none.
import ./checks
import ./geometry { Point }
import ./grid { distance_from_ideal, is_candidate, is_on_grid }
import ./reasons { Reason, rule_out }
import ./requirements { passes }
import ./scene { Scene }

// A suggested position leaves an installer this many millimeters of error, if any position does.
pub const ample_leeway = 10

pub type Outcome = template(Point) | none_works(List<Reason>)

pub type Survey {
  pub readonly scene: Scene,
  pub readonly workable: List<Point>,
  suggestion: Outcome,
}
  // The workable area is just the positions that pass.
  claim every at in @workable { is_workable(@scene, at) }
  claim every at: Point {
    if is_workable(@scene, at) { @workable.has(at) }
  }
  claim is_right(@suggestion, @scene)

pub spec fn is_workable(scene: Scene, at: Point) -> Bool { is_on_grid(at) and passes(scene, at) }

// A template passes. A van goes without one only if nothing passes, and then it has reasons, which
// are true, and which between them rule out every position where the camera would fit.
pub spec fn is_right(outcome: Outcome, scene: Scene) -> Bool {
  match outcome {
    :template(at) => is_workable(scene, at)
    :none_works(given) => not given.is_empty()
      and (every at: Point { not is_workable(scene, at) })
      and (every reason in given { reason.is_true(scene) })
      and (every at: Point {
        if is_candidate(scene, at) { rule_out(given, scene, at) }
      })
  }
}

pub fn Survey.new(take scene: Scene) -> Survey {
  claim result.scene == scene

  candidates = grid.candidates(scene)
  workable = candidates.filter(at => checks.passes(scene, at))
  suggestion: Outcome = match best_of(scene, workable) {
    some(at) => :template(at)
    none => :none_works(explain(scene, candidates))
  }

  Survey { scene, workable, suggestion }
}

// The manager's choice is used for as long as it passes, and otherwise the suggestion is.
pub fn Survey.outcome(self, choice: Point?) -> Outcome {
  claim is_right(result, @scene)
  claim if choice is some(at) and is_workable(@scene, at) { result == :template(at) }

  if choice is some(at) and is_on_grid(at) and checks.passes(@scene, at) { return :template(at) }
  @suggestion
}

pub fn Outcome.position(self) -> Point? {
  if self is :template(at) { at } else { none }
}

// How far the camera can be stuck from this position, across and down at once, and still pass.
pub fn leeway(scene: Scene, at: Point) -> Int {
  claim result == 0 or passes_around(scene, at, result)

  for distance in reverse 1..=ample_leeway {
    if has_leeway(scene, at, distance) { return distance }
  }

  0
}

pub spec fn passes_around(scene: Scene, at: Point, distance: Int) -> Bool {
  every near: Point {
    if (near.x - at.x).abs() <= distance and (near.y - at.y).abs() <= distance {
      passes(scene, near)
    }
  }
}

fn has_leeway(scene: Scene, at: Point, distance: Size) -> Bool {
  claim if result { passes_around(scene, at, distance) }

  for y in at.y - distance..=at.y + distance {
    invariant every near: Point {
      if (near.x - at.x).abs() <= distance and at.y - distance <= near.y < y { passes(scene, near) }
    }

    for x in at.x - distance..=at.x + distance {
      invariant every near: Point {
        if near.y == y and at.x - distance <= near.x < x { passes(scene, near) }
      }

      if not checks.passes(scene, Point { x, y }) { return false }
    }
  }

  true
}

// The position nearest the top middle, among those that are well inside the workable area.
fn best_of(scene: Scene, workable: [Point]) -> Point? {
  claim if result is some(at) { workable.has(at) } else { workable.is_empty() }

  ranked = workable.sorted_by(distance_from_ideal)
  for distance in [ample_leeway, grid.step] {
    if ranked.first_where(at => has_room(scene, at, distance)) is some(at) { return at }
  }

  ranked.first()
}

// The corners turn down most positions, at a hundredth of the cost of the whole square.
fn has_room(scene: Scene, at: Point, distance: Size) -> Bool {
  ends = [-distance, distance]
  ends.all(x => ends.all(y => checks.passes(scene, Point { x: at.x + x, y: at.y + y })))
    and has_leeway(scene, at, distance)
}

fn explain(scene: Scene, take candidates: List<Point>) -> List<Reason> {
  proved require every at in candidates { not passes(scene, at) }
  claim not result.is_empty()
  claim every reason in result { reason.is_true(scene) }
  claim every at in candidates { rule_out(result, scene, at) }

  if candidates.is_empty() { panic("the smallest glass has room for the largest camera") }
  prove not passes(scene, candidates[0])
  reasons.find(scene, candidates)
}
