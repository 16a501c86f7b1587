// What's handed to the installers for one model.
import ./cable { Cable }
import ./fleet { Model }
import ./scene { Scene }
import ./survey { Outcome, Survey, is_right }

// A sheet is printed only from a Plan, and no Plan has a template that fails.
pub type Plan {
  pub readonly model_id: Int,
  pub readonly name: Text,
  pub readonly scene: Scene,
  pub readonly outcome: Outcome,
}
  claim is_right(@outcome, @scene)

pub fn Plan.new(model: Model, survey: Survey) -> Plan {
  require survey.scene.van == model.van
  claim result.model_id == model.id and result.scene == survey.scene

  Plan {
    model_id: model.id,
    name: model.name,
    scene: survey.scene,
    outcome: survey.outcome(model.choice),
  }
}

pub fn Plan.cable(self) -> Cable? {
  Cable(@scene.van, @scene.kit.cable_slack, try @outcome.position())
}
