// What's handed to the installers for one model.
import ./cable { Cable }
import ./cable_requirements { reaches_power }
import ./fleet { Fleet, Model }
import ./kit { Kit }
import ./scene { Scene }
import ./survey { Outcome, Survey, is_right, respects }

// A sheet is printed only from a Plan. No Plan has a template that fails, or one that's anywhere
// but where the manager left it, if that passes.
pub type Plan {
  pub readonly model: Model,
  pub readonly scene: Scene,
  pub readonly outcome: Outcome,
}
  claim @scene.van == @model.van and is_right(@outcome, @scene)
  claim respects(@outcome, @model.choice, @scene)

pub fn Plan.new(model: Model, survey: Survey) -> Plan {
  require survey.scene.van == model.van
  claim result.model == model and result.scene == survey.scene

  Plan { model, scene: survey.scene, outcome: survey.outcome(model.choice) }
}

// A search takes a moment, so any of the `known` plans that's still up to date is used again.
pub fn for_fleet(fleet: Fleet, known: [Plan]) -> List<Plan> {
  // Each model gets exactly one plan, which is for its own measurements and the fleet's camera.
  claim result.size == fleet.models.size
  claim every i, plan in result {
    plan.model == fleet.models[i] and plan.scene.kit == fleet.kit
  }

  fleet.models.map(model => for_model(model, fleet.kit, known))
}

fn for_model(model: Model, kit: Kit, known: [Plan]) -> Plan {
  claim result.model == model and result.scene.kit == kit

  known.first_where(plan => plan.is_for(model, kit)) else Plan(model, Survey(Scene(model.van, kit)))
}

fn Plan.is_for(self, model: Model, kit: Kit) -> Bool { @model == model and @scene.kit == kit }

pub fn Plan.cable(self) -> Cable? {
  // Every template has a cable, which starts at its position.
  claim if @outcome is :template(at) {
    result is some(cable) and reaches_power(cable, @model.van, @scene.kit.cable_slack, at)
  } else {
    result is none
  }

  // It's passed on unchanged, so all that `Cable.new` claims is true of it.
  claim if @outcome is :template(at) { result == some(Cable(@scene, at)) }

  Cable(@scene, try @outcome.position())
}
