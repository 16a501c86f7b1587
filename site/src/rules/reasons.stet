// Explains why a van has no position that passes.
import ./checks { Rule, is_met }
import ./geometry { Point }
import ./grid { distance_from_ideal, is_candidate }
import ./requirements
import ./scene { Scene }

// `positions` are those that keep every earlier rule, and break this one. An impossible wiper has
// them all, even after another.
pub data Reason { rule: Rule, positions: List<Point> }

// Somewhere off the glass breaks nearly every rule, so only positions where the camera fits count.
pub spec fn Reason.is_true(self, scene: Scene) -> Bool {
  not @positions.is_empty()
    and every at in @positions { is_candidate(scene, at) and not is_met(scene, at, @rule) }
}

pub spec fn rule_out(reasons: [Reason], scene: Scene, at: Point) -> Bool {
  any reason in reasons { not is_met(scene, at, reason.rule) }
}

pub spec fn name_each_blade(reasons: [Reason], scene: Scene) -> Bool {
  every wiper in 0..scene.van.wipers.size {
    requirements.blade_fits(scene, wiper) or any reason in reasons { reason.rule == :blade(wiper) }
  }
}

// How many positions the reasons rule out between them.
pub fn count_ruled_out(reasons: [Reason]) -> Int {
  if reasons.first() is some(first) and first.rule is :blade(_) { return first.positions.size }
  reasons.sum(reason => reason.positions.size)
}

// Applies the rules in turn, and gives a reason for each one that rules out any of what's left.
pub fn find(scene: Scene, take candidates: List<Point>) -> List<Reason> {
  proved require not candidates.is_empty() and every at in candidates { is_candidate(scene, at) }
  claim name_each_blade(result, scene)
  claim every reason in result { reason.is_true(scene) }
  claim every at in candidates {
    requirements.passes(scene, at) or rule_out(result, scene, at)
  }

  // The first impossible wiper would leave nothing for a second one to rule out.
  blades = checks.broken_blades(scene)
  if not blades.is_empty() {
    return blades.map(rule => Reason { rule, positions: candidates })
  }

  rules = checks.rules(scene)
  var reasons = List<Reason>(), left = copy candidates
  for done, rule in rules {
    invariant every at in candidates { left.has(at) or rule_out(reasons, scene, at) }
    invariant every at in left { is_candidate(scene, at) }
    invariant every at in left, earlier in rules[..done] { is_met(scene, at, earlier) }

    (kept, lost) = sift(scene, left, rule)
    if not lost.is_empty() { reasons.push(Reason { rule, positions: lost }) }
    left = kept
  }

  reasons
}

// Splits the positions into those that keep a rule and those that break it.
fn sift(scene: Scene, positions: [Point], rule: Rule) -> (List<Point>, List<Point>) {
  claim every at in result.0 { positions.has(at) and is_met(scene, at, rule) }
  claim every at in result.1 { positions.has(at) and not is_met(scene, at, rule) }
  claim every at in positions { result.0.has(at) or result.1.has(at) }

  var kept = List<Point>(), lost = List<Point>()
  for at in positions {
    if checks.keeps(scene, at, rule) { kept.push(at) } else { lost.push(at) }
  }

  (kept, lost)
}

// The best position that would pass if it weren't for this one reason. Whatever blocks a listed
// driver also blocks an end of a line between drivers, so that doesn't count as a second reason.
pub fn Reason.near_miss(self, scene: Scene) -> Point? {
  claim if result is some(at) {
    @positions.has(at) and every rule in checks.rules(scene) {
      rule == @rule or (@rule is :driver(_) and rule == :between) or is_met(scene, at, rule)
    }
  }

  is_for_driver = @rule is :driver(_)
  others =
    checks.rules(scene).filter(rule => rule != @rule and not (is_for_driver and rule == :between))
  @positions
    .filter(at => others.all(rule => checks.keeps(scene, at, rule)))
    .min_by(distance_from_ideal)
}
