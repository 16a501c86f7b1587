// The screen that previews the sheets and prints them.
import icons { Icon }
import ../state/garage
import ../state/placement
import ../state/plans
import ../state/screens
import ./sheet { Sheet }

pub view Printout() {
  live is_in_inches = garage.fleet.is_in_inches

  <div class="controls">
    <p class="muted">"Print at 100%, on A4 or Letter paper."</p>
    <label>
      <input
        type="checkbox"
        role="switch"
        checked={screens.has_every_sheet}
        on.change={screens.show(:template, has_every_sheet: checked)}
      />
      "Every model"
    </label>
    <label>
      <input
        type="checkbox"
        role="switch"
        checked={@is_in_inches}
        on.change={garage.change(fleet => fleet.is_in_inches = checked)}
      />
      "Inches"
    </label>
    <button class="primary" on.click={Window.print()}><Icon name={icons.printer}/>"Print"</button>
  </div>
  if screens.has_every_sheet {
    for plan in plans.all key plan.model.id { <Sheet plan={plan} is_in_inches={@is_in_inches}/> }
  } else {
    <Sheet plan={placement.plan} is_in_inches={@is_in_inches}/>
  }
}
