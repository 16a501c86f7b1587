// The page that an installer gets for one model, which has its template or its reasons.
import ../figures { Figures }
import ../rules/cable { Cable, LegKind }
import ../rules/geometry { Point }
import ../rules/glass { Side }
import ../rules/inches
import ../rules/plan { Plan }
import ../rules/ways { Hindrance }
import ../wording
import ./refusal { ReasonList }
import ./sheet_drawings { Cutout, Overview }

pub view Sheet(plan: Plan, is_in_inches: Bool) {
  <article class="sheet light">
    <header>
      <h2>{plan.model.name}</h2>
      <p>
        if plan.outcome is :template(_) {
          "Camera mounting template"
        } else {
          "Do not install: no position works"
        }
      </p>
    </header>
    match plan.outcome {
      :template(at) => <Template plan={plan} at={at} is_in_inches={is_in_inches}/>
      :none_works(reasons) => <ReasonList scene={plan.scene} reasons={reasons}/>
    }
    <Basis plan={plan} is_in_inches={is_in_inches}/>
  </article>
}

view Template(plan: Plan, at: Point, is_in_inches: Bool) {
  cable = plan.cable() else return
  shown = if is_in_inches {
    Figures.in_inches(plan.scene, at, cable)
  } else {
    Figures.metric(plan.scene, at, cable)
  }

  <dl class="figures">
    <div><dt>"Down from the top edge"</dt><dd>{shown.down}</dd></div>
    <div><dt>"Across, seen from inside"</dt><dd>{shown.across}</dd></div>
    <div><dt>"Room for error"</dt><dd>{shown.leeway}</dd></div>
    <div><dt>"Cable"</dt><dd>{shown.cable}</dd></div>
  </dl>
  if shown.note is some(note) { <p class="alert warning">{note}</p> }
  <div class="route">
    <div class="picture">
      <Overview
        model_id={plan.model.id}
        scene={plan.scene}
        at={at}
        down={shown.drawn_down}
        cable={cable}
      />
    </div>
    <Legs cable={cable} shown={shown} side={plan.scene.van.power.side}/>
  </div>
  <CableWarning cable={cable}/>
  <ol class="steps">
    <li>
      "From inside, measure "<span class="length">{shown.down}</span>" down the glass's centerline"
      if at.x != 0 { ", then "<span class="length">{shown.across}</span> }
      ". Mark the spot."
    </li>
    <li>
      "Cut out the shape below. Tape it inside the glass, print toward you, with its cross on the mark."
    </li>
    <li>
      "Trace around it on the outside, take it off, and stick the camera within the line. Aim the lens level and straight ahead."
    </li>
  </ol>
  <div class="cutout"><Cutout camera={plan.scene.kit.camera} is_in_inches={is_in_inches}/></div>
}

pub view CableWarning(cable: Cable) {
  if cable.is_in_view {
    <p class="alert warning">
      "From here, the cable may cross a driver's protected view, whether it goes up or down."
    </p>
  }
  if cable.is_in_picture {
    <p class="alert warning">
      "From here, the cable may pass in front of the lens. Lead it aside, and check the picture."
    </p>
  }
  if not cable.too_near.is_empty() {
    names = cable.too_near.map(obstacle => obstacle.fitting else "Mirror").join(", ")
    <p class="alert warning">"The cable has no clear way past: {names}. Lead it around."</p>
  }
}

view Legs(cable: Cable, shown: Figures, side: Side) {
  <dl class="legs">
    for i, leg in cable.legs key leg.kind {
      <div><dt>{leg_name(leg.kind, side, cable.passed)}</dt><dd>{shown.legs[i]}</dd></div>
    }
    <div><dt>"Total, rounded up"</dt><dd>{shown.total}</dd></div>
  </dl>
}

fn leg_name(kind: LegKind, side: Side, passed: [Hindrance]) -> Text {
  match kind {
    :aside(toward) => "To the {toward.name}, past {passed.map(hindrance_name).join(" and ")}"
    :to_headliner => "Up to the headliner"
    :along_headliner => "Along the headliner"
    :down_pillar => "Down the {side.name} pillar"
    :to_dash => "Down to the dash"
    :along_dash => "Along the dash, to the {side.name}"
    :to_power => "On to the power"
    :slack => "Slack"
  }
}

fn hindrance_name(hindrance: Hindrance) -> Text {
  match hindrance {
    :picture => "the lens's view"
    :obstacle(obstacle) => obstacle.fitting else "the mirror"
  }
}

// With these, an installer can tell that a van isn't the one that was measured.
view Basis(plan: Plan, is_in_inches: Bool) {
  (pane, camera) = (plan.scene.van.glass, plan.scene.kit.camera)
  areas = plan.scene.van.areas.map(area => "{area.name} ({area.kind.label.lower_ascii()})")

  <footer>
    "For glass "<Sizes of={[pane.top_width]} is_in_inches={is_in_inches}/>" wide at the top, "
    <Sizes of={[pane.bottom_width]} is_in_inches={is_in_inches}/>" at the bottom and "
    <Sizes of={[pane.height]} is_in_inches={is_in_inches}/>" high, at {pane.slope}°, with "
    <Sizes of={[pane.tint]} is_in_inches={is_in_inches}/>" of tint. The camera is "
    <Sizes of={[camera.width, camera.height, camera.depth]} is_in_inches={is_in_inches}/>". "
    "Checked for: {plan.scene.van.drivers.map(driver => driver.name).join(", ")}."
    if not areas.is_empty() { " Keep-out areas: {areas.join(", ")}." }
  </footer>
}

view Sizes(of: [Int], is_in_inches: Bool) {
  <span class="length">
    if is_in_inches {
      "{of.map(size => wording.mixed_number(inches.nearest(size))).join(" × ")} in"
    } else {
      "{of.map(size => "{size}").join(" × ")} mm"
    }
  </span>
}
