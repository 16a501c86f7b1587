// The page that an installer gets for one model, which has its template or its reasons.
import ../figures { Figures, FooterFigures, TemplateFigures }
import ../rules/cable { Cable, LegKind }
import ../rules/glass { Side }
import ../rules/plan { Plan }
import ../rules/van { Van }
import ../rules/ways { Hindrance }
import ./refusal { ReasonList }
import ./sheet_drawings { Cutout, Overview }

pub view Sheet(plan: Plan, is_in_inches: Bool) {
  shown = Figures(plan, is_in_inches)

  <article class="sheet light">
    <header>
      <h2>{plan.model.name}</h2>
      <p>
        if plan.outcome is :template(_) {
          "Camera mounting template"
        } else {
          "Do not install: no position works"
        }
      </p>
    </header>
    if shown.template is some(template) { <Template plan={plan} shown={template}/> }
    if plan.outcome is :none_works(reasons) { <ReasonList scene={plan.scene} reasons={reasons}/> }
    <Basis van={plan.scene.van} shown={shown.footer}/>
  </article>
}

view Template(plan: Plan, shown: TemplateFigures) {
  (at, cable) = (shown.at, shown.cable)

  <dl class="figures">
    <div><dt>"Down from the top edge"</dt><dd>{shown.down}</dd></div>
    <div><dt>"Across, seen from inside"</dt><dd>{shown.across}</dd></div>
    <div><dt>"Room for error"</dt><dd>{shown.leeway}</dd></div>
    <div><dt>"Cable"</dt><dd>{shown.cable_length}</dd></div>
  </dl>
  if shown.note is some(note) { <p class="alert warning">{note}</p> }
  <div class="route">
    <div class="picture">
      <Overview
        model_id={plan.model.id}
        scene={plan.scene}
        at={at}
        down={shown.drawn_down}
        cable={cable}
      />
    </div>
    <Legs shown={shown} side={plan.scene.van.power.side}/>
  </div>
  <CableWarning cable={cable}/>
  <ol class="steps">
    <li>
      "From inside, measure "<Length of={shown.down}/>" down the glass's centerline"
      if at.x != 0 { ", then "<Length of={shown.across}/> }
      ". Mark the spot."
    </li>
    <li>
      "Cut out the shape below. Tape it inside the glass, print toward you, with its cross on the mark."
    </li>
    <li>
      "Trace around it on the outside, take it off, and stick the camera within the line. Aim the lens level and straight ahead."
    </li>
  </ol>
  <div class="cutout"><Cutout camera={plan.scene.kit.camera} bar={shown.bar}/></div>
}

pub view CableWarning(cable: Cable) {
  if cable.is_in_view {
    <p class="alert warning">
      "From here, the cable may cross a driver's protected view, whether it goes up or down."
    </p>
  }
  if cable.is_in_picture {
    <p class="alert warning">
      "From here, the cable may pass in front of the lens. Lead it aside, and check the picture."
    </p>
  }
  if not cable.too_near.is_empty() {
    names = cable.too_near.map(obstacle => obstacle.fitting else "Mirror").join(", ")
    <p class="alert warning">"The cable has no clear way past: {names}. Lead it around."</p>
  }
}

view Legs(shown: TemplateFigures, side: Side) {
  cable = shown.cable

  <dl class="legs">
    for i, leg in cable.legs key leg.kind {
      <div><dt>{leg_name(leg.kind, side, cable.passed)}</dt><dd>{shown.legs[i]}</dd></div>
    }
    <div><dt>"Total, rounded up"</dt><dd>{shown.total}</dd></div>
  </dl>
}

fn leg_name(kind: LegKind, side: Side, passed: [Hindrance]) -> Text {
  match kind {
    :aside(toward) => "To the {toward.name}, past {passed.map(hindrance_name).join(" and ")}"
    :to_headliner => "Up to the headliner"
    :along_headliner => "Along the headliner"
    :down_pillar => "Down the {side.name} pillar"
    :to_dash => "Down to the dash"
    :along_dash => "Along the dash, to the {side.name}"
    :to_power => "On to the power"
    :slack => "Slack"
  }
}

fn hindrance_name(hindrance: Hindrance) -> Text {
  match hindrance {
    :picture => "the lens's view"
    :obstacle(obstacle) => obstacle.fitting else "the mirror"
  }
}

// With these, an installer can tell that a van isn't the one that was measured.
view Basis(van: Van, shown: FooterFigures) {
  areas = van.areas.map(area => "{area.name} ({area.kind.label.lower_ascii()})")

  <footer>
    "For glass "<Length of={shown.top_width}/>" wide at the top, "
    <Length of={shown.bottom_width}/>" at the bottom and "
    <Length of={shown.height}/>" high, at {van.glass.slope}°, with "
    <Length of={shown.tint}/>" of tint. The camera is "<Length of={shown.camera}/>". "
    "Checked for: {van.drivers.map(driver => driver.name).join(", ")}."
    if not areas.is_empty() { " Keep-out areas: {areas.join(", ")}." }
  </footer>
}

view Length(of: Str) {
  <span class="length">{of}</span>
}
