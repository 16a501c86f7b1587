// Tries every position in a van, and gives it one template or the reasons why it has none.
import ./checks
import ./geometry { Point, Rect }
import ./grid { distance_from_ideal, is_candidate, is_on_grid }
import ./reasons { Reason, name_each_blade, rule_out }
import ./requirements { passes }
import ./scene { Scene }

// A suggested position leaves an installer this many millimeters of error, if any position does.
pub const ample_leeway = 10

pub type Outcome = template(Point) | none_works(List<Reason>)

pub type Survey {
  pub readonly scene: Scene,
  pub readonly workable: List<Point>,
  suggestion: Outcome,
}
  // The workable area is just the positions that pass.
  claim every at in @workable { is_workable(@scene, at) }
  claim every at: Point {
    if is_workable(@scene, at) { @workable.has(at) }
  }
  claim is_right(@suggestion, @scene)
  claim if @suggestion is :template(at) { is_suggested(@scene, at) }

pub spec fn is_workable(scene: Scene, at: Point) -> Bool { is_on_grid(at) and passes(scene, at) }

// A template passes. A van goes without one only if nothing passes, and then it has reasons, which
// are true, and which between them rule out every position where the camera would fit. They name
// every impossible wiper.
pub spec fn is_right(outcome: Outcome, scene: Scene) -> Bool {
  match outcome {
    :template(at) => is_workable(scene, at)
    :none_works(given) => not given.is_empty()
      and name_each_blade(given, scene)
      and (every at: Point { not is_workable(scene, at) })
      and (every reason in given { reason.is_true(scene) })
      and (every at: Point {
        if is_candidate(scene, at) { rule_out(given, scene, at) }
      })
  }
}

// The suggestion is the position nearest the top middle that leaves 10 mm of room for error, or
// failing that 5 mm, or none.
pub spec fn is_suggested(scene: Scene, at: Point) -> Bool {
  opaque
  is_nearest(scene, at, 10)
    or (none_leaves(scene, 10) and is_nearest(scene, at, 5))
    or (none_leaves(scene, 10) and none_leaves(scene, 5) and is_nearest(scene, at, 0))
}

spec fn is_nearest(scene: Scene, at: Point, room: Int) -> Bool {
  leaves(scene, at, room) and every other: Point {
    if leaves(scene, other, room) { squared_distance(at) <= squared_distance(other) }
  }
}

spec fn none_leaves(scene: Scene, room: Int) -> Bool {
  every at: Point { not leaves(scene, at, room) }
}

spec fn leaves(scene: Scene, at: Point, room: Int) -> Bool {
  is_workable(scene, at) and (room == 0 or passes_around(scene, at, room))
}

spec fn squared_distance(at: Point) -> Int {
  opaque
  at.x * at.x + at.y * at.y
}

pub fn Survey.new(take scene: Scene) -> Survey {
  claim result.scene == scene

  candidates = grid.candidates(scene)
  workable = candidates.filter(at => checks.passes(scene, at))
  suggestion: Outcome = match best_of(scene, workable) {
    some(at) => :template(at)
    none => :none_works(explain(scene, candidates))
  }

  Survey { scene, workable, suggestion }
}

// The manager's choice is used for as long as it passes, and otherwise the suggestion is.
pub spec fn respects(outcome: Outcome, choice: Point?, scene: Scene) -> Bool {
  if choice is some(at) and is_workable(scene, at) { return outcome == :template(at) }
  if outcome is :template(at) { is_suggested(scene, at) } else { true }
}

pub fn Survey.outcome(self, choice: Point?) -> Outcome {
  claim is_right(result, @scene) and respects(result, choice, @scene)

  // A file's choice may be any two numbers, so it's looked up and never calculated with.
  if choice is some(at) and @workable.has(at) { return :template(at) }
  @suggestion
}

pub fn Outcome.position(self) -> Point? {
  claim if result is some(at) { self == :template(at) } else { self is :none_works(_) }

  if self is :template(at) { at } else { none }
}

// How far the camera can be stuck from this position, across and down at once, and still pass.
pub fn leeway(scene: Scene, at: Point) -> Int {
  claim result == 0 or passes_around(scene, at, result)

  // It isn't understated either, up to the 10 mm that's looked for.
  claim 0 <= result <= 10 and (result == 10 or not passes_around(scene, at, result + 1))

  for distance in reverse 1..=ample_leeway {
    invariant distance == 10 or not passes_around(scene, at, distance + 1)

    if has_leeway(scene, at, distance) { return distance }
  }

  0
}

pub spec fn passes_around(scene: Scene, at: Point, distance: Int) -> Bool {
  every near: Point {
    if (near.x - at.x).abs() <= distance and (near.y - at.y).abs() <= distance {
      passes(scene, near)
    }
  }
}

fn has_leeway(scene: Scene, at: Point, distance: Size) -> Bool {
  claim result == passes_around(scene, at, distance)

  passes_throughout(scene, Rect.spanning(at, at).grown(distance))
}

pub fn passes_throughout(scene: Scene, rect: Rect) -> Bool {
  claim result == every near: Point {
    if rect.has(near.x, near.y) { passes(scene, near) }
  }

  for y in rect.top..=rect.bottom {
    invariant every near: Point {
      if rect.has(near.x, near.y) and near.y < y { passes(scene, near) }
    }

    for x in rect.left..=rect.right {
      invariant every near: Point {
        if near.y == y and rect.left <= near.x < x { passes(scene, near) }
      }

      if not checks.passes(scene, Point { x, y }) { return false }
    }
  }

  true
}

// The position nearest the top middle, among those that are well inside the workable area.
fn best_of(scene: Scene, workable: [Point]) -> Point? {
  proved require every at in workable { is_workable(scene, at) }
  proved require every at: Point {
    if is_workable(scene, at) { workable.has(at) }
  }

  claim if result is some(at) { workable.has(at) } else { workable.is_empty() }
  claim if result is some(at) { is_suggested(scene, at) }

  ranked = workable.sorted_by(distance_from_ideal)
  first_with_room(scene, ranked, ample_leeway)
    else first_with_room(scene, ranked, grid.step)
    else first_with_room(scene, ranked, 0)
}

fn first_with_room(scene: Scene, ranked: [Point], room: Size) -> Point? {
  proved require every at in ranked { is_workable(scene, at) }
  proved require every at: Point {
    if is_workable(scene, at) { ranked.has(at) }
  }

  proved require every j in 0..ranked.size {
    every i in 0..j { squared_distance(ranked[i]) <= squared_distance(ranked[j]) }
  }

  claim if result is some(at) { is_nearest(scene, at, room) } else { none_leaves(scene, room) }

  ranked.first_where(at => room == 0 or has_room(scene, at, room))
}

// The corners turn down most positions, at a hundredth of the cost of the whole square.
fn has_room(scene: Scene, at: Point, distance: Size) -> Bool {
  claim result == passes_around(scene, at, distance)

  ends = [-distance, distance]
  ends.all(x => ends.all(y => checks.passes(scene, Point { x: at.x + x, y: at.y + y })))
    and has_leeway(scene, at, distance)
}

fn explain(scene: Scene, take candidates: List<Point>) -> List<Reason> {
  proved require every at in candidates { is_candidate(scene, at) and not passes(scene, at) }
  claim not result.is_empty() and name_each_blade(result, scene)
  claim every reason in result { reason.is_true(scene) }
  claim every at in candidates { rule_out(result, scene, at) }

  if candidates.is_empty() { panic("the smallest glass has room for the largest camera") }

  // Some position fails, so some reason rules it out.
  prove not passes(scene, candidates[0])
  reasons.find(scene, candidates)
}
