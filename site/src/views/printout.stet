// The screen that previews the sheets and prints them.
import icons { Icon }
import ../state/placement
import ../state/plans
import ../state/screens
import ./sheet { Sheet }

pub view Printout() {
  <div class="controls">
    <p class="muted">"Print at 100%, on A4 or Letter paper."</p>
    <label>
      <input
        type="checkbox"
        role="switch"
        checked={screens.has_every_sheet}
        on.change={screens.show(:template, has_every_sheet: checked)}
      />
      "Every model"
    </label>
    <button class="primary" on.click={Window.print()}><Icon name={icons.printer}/>"Print"</button>
  </div>
  if screens.has_every_sheet {
    for plan in plans.all key plan.model.id { <Sheet plan={plan}/> }
  } else {
    <Sheet plan={placement.plan}/>
  }
}
