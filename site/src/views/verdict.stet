// Says whether the camera's position passes, rule by rule, and where the template stands.
import icons { Icon }
import ../rules/checks
import ../state/dragging
import ../state/garage
import ../state/placement
import ../state/screens
import ../wording
import ./sheet { CableWarning }

pub view Verdict() {
  <section class="verdict" class.failing={not placement.passes}>
    <header role="status">
      <h2>
        if placement.passes { "This position passes" } else { "This position fails" }
      </h2>
      <p id="position">{wording.position(placement.position)}</p>
    </header>
    <ul id="checks">
      for i, rule in checks.rules(placement.scene) key i {
        if checks.keeps(placement.scene, placement.position, rule) {
          <li class="kept"><Icon name={icons.check}/>{wording.kept(rule, placement.scene)}</li>
        } else {
          <li class="broken"><Icon name={icons.x}/>{wording.broken(rule, placement.scene)}</li>
        }
      }
    </ul>
  </section>
}

pub view TemplateStatus() {
  at = placement.template_position else return
  cable = placement.plan.cable() else return

  <section class="status-panel">
    <h3>"Template"</h3>
    <div>
      <p id="template-position">{wording.position(at)}</p>
      <p>"Needs {wording.meters(cable.length)} of cable"</p>
    </div>
    <button class="primary" on.click={screens.show(:template)}>"Open the template"</button>
    <CableWarning cable={cable}/>
    if placement.is_choice_overruled {
      <p class="alert warning">
        "Your position no longer passes, so the template uses the suggested one."
      </p>
    }
    if at != placement.position and not dragging.is_dragging {
      if placement.passes {
        <button on.click={placement.put_down()}>"Use this position"</button>
      }
      <button on.click={placement.end_trial()}>"Back to the template's position"</button>
    }
    if garage.model.choice is none {
      <small class="muted">
        "This is the suggestion. Drop the camera anywhere on the green to choose your own."
      </small>
    } else {
      <button on.click={placement.use_suggestion()}>"Use the suggested position"</button>
    }
  </section>
}
