// Where the camera is in the open model. It can be tried anywhere, but the template follows it only
// when it's put down at a position that passes.
import ../rules/checks
import ../rules/geometry { Point }
import ../rules/grid
import ../rules/plan { Plan }
import ../rules/scene { Scene }
import ../rules/survey { Survey }
import ./garage

// A position that's being tried, and isn't saved.
pub var trial: Point? = none

// A trial belongs to one model, and ends if Undo or another tab moves the template.
task end_stale_trial {
  restart on garage.model.id, garage.model.choice

  end_trial()
}

pub live scene = Scene(garage.van, garage.kit)
pub live survey = Survey(@scene)
pub live plan = Plan(garage.model, @survey)
pub live template_position = @plan.outcome.position()
pub live reasons = if @plan.outcome is :none_works(given) { given } else { [] }
pub live near_misses = @reasons.map(reason => reason.near_miss(@scene))

// With no template, the camera rests where it comes closest to passing.
pub live resting = @template_position
  else @near_misses.filter_map(at => at).min_by(grid.distance_from_ideal)
  else Point { x: 0, y: garage.van.glass.height / 4 }

pub live position = grid.snap(@trial else @resting, garage.van.glass)
pub live passes = checks.passes(@scene, @position)

// A change to the measurements has ruled out the position that the manager chose.
pub live is_choice_overruled =
  garage.model.choice is some(choice) and @template_position is some(at) and at != choice

pub fn try_at(at: Point) { @trial = at }
pub fn end_trial() { @trial = none }

pub fn put_down() {
  if not @passes { return }
  at = @position
  garage.change_model(model => model.choice = at)
  end_trial()
}

pub fn move_to(at: Point) {
  try_at(at)
  put_down()
}

pub fn use_suggestion() {
  garage.change_model(model => model.choice = none)
  end_trial()
}
