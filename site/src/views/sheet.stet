// The page that an installer gets for one model, which has its template or its reasons.
import ../rules/cable { Cable, Hindrance, LegKind }
import ../rules/geometry { Point }
import ../rules/glass { Side }
import ../rules/plan { Plan }
import ../rules/survey
import ../wording
import ./refusal { ReasonList }
import ./sheet_drawings { Cutout, Overview }

pub view Sheet(plan: Plan) {
  <article class="sheet light">
    <header>
      <h2>{plan.model.name}</h2>
      <p>
        if plan.outcome is :template(_) {
          "Camera mounting template"
        } else {
          "Do not install: no position works"
        }
      </p>
    </header>
    match plan.outcome {
      :template(at) => <Template plan={plan} at={at}/>
      :none_works(reasons) => <ReasonList scene={plan.scene} reasons={reasons}/>
    }
    <Basis plan={plan}/>
  </article>
}

view Template(plan: Plan, at: Point) {
  cable = plan.cable() else return
  leeway = survey.leeway(plan.scene, at)

  <dl class="figures">
    <div><dt>"Down from the top edge"</dt><dd>"{at.y} mm"</dd></div>
    <div><dt>"Across, seen from inside"</dt><dd>{wording.across(at.x)}</dd></div>
    <div>
      <dt>"Room for error"</dt>
      <dd>
        if leeway == 0 { "none" } else { "±{leeway} mm" }
      </dd>
    </div>
    <div><dt>"Cable"</dt><dd>{wording.meters(cable.length)}</dd></div>
  </dl>
  <div class="route">
    <Overview model_id={plan.model.id} scene={plan.scene} at={at} route={cable.route}/>
    <Legs cable={cable} side={plan.scene.van.power.side}/>
  </div>
  <CableWarning cable={cable}/>
  <ol class="steps">
    <li>
      "From inside, measure {at.y} mm down the glass's centerline{if at.x == 0 { "" } else { ", then {wording.across(at.x)}" }}. Mark the spot."
    </li>
    <li>
      "Cut out the shape below. Tape it inside the glass, print toward you, with its cross on the mark."
    </li>
    <li>
      "Trace around it on the outside, take it off, and stick the camera within the line. Aim the lens level and straight ahead."
    </li>
  </ol>
  <div class="cutout"><Cutout camera={plan.scene.kit.camera}/></div>
}

pub view CableWarning(cable: Cable) {
  if cable.is_in_view {
    <p class="alert warning">
      "From here, the cable may cross a driver's protected view, whether it goes up or down."
    </p>
  }
  if cable.is_in_picture {
    <p class="alert warning">
      "From here, the cable may pass in front of the lens. Lead it aside, and check the picture."
    </p>
  }
  if not cable.too_near.is_empty() {
    names = cable.too_near.map(obstacle => obstacle.fitting else "Mirror").join(", ")
    <p class="alert warning">"The cable has no clear way past: {names}. Lead it around."</p>
  }
}

view Legs(cable: Cable, side: Side) {
  <dl class="legs">
    for leg in cable.legs key leg.kind {
      <div>
        <dt>{leg_name(leg.kind, side, cable.passed)}</dt><dd>"{leg.length.with_commas()} mm"</dd>
      </div>
    }
    <div><dt>"Total, rounded up"</dt><dd>"{cable.length.with_commas()} mm"</dd></div>
  </dl>
}

fn leg_name(kind: LegKind, side: Side, passed: [Hindrance]) -> Text {
  match kind {
    :aside(toward) => "To the {toward.name}, past {passed.map(hindrance_name).join(" and ")}"
    :to_headliner => "Up to the headliner"
    :along_headliner => "Along the headliner"
    :down_pillar => "Down the {side.name} pillar"
    :to_dash => "Down to the dash"
    :along_dash => "Along the dash, to the {side.name}"
    :to_power => "On to the power"
    :slack => "Slack"
  }
}

fn hindrance_name(hindrance: Hindrance) -> Text {
  match hindrance {
    :picture => "the lens's view"
    :obstacle(obstacle) => obstacle.fitting else "the mirror"
  }
}

// With these, an installer can tell that a van isn't the one that was measured.
view Basis(plan: Plan) {
  (pane, camera) = (plan.scene.van.glass, plan.scene.kit.camera)
  areas = plan.scene.van.areas.map(area => "{area.name} ({area.kind.label.lower_ascii()})")

  <footer>
    "For glass {pane.top_width} mm wide at the top, {pane.bottom_width} mm at the bottom and {pane.height} mm high, "
    "at {pane.slope}°, with {pane.tint} mm of tint. "
    "The camera is {camera.width} × {camera.height} × {camera.depth} mm. "
    "Checked for: {plan.scene.van.drivers.map(driver => driver.name).join(", ")}."
    if not areas.is_empty() { " Keep-out areas: {areas.join(", ")}." }
  </footer>
}
