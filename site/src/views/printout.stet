// The screen that previews the sheets and prints them.
import icons { Icon }
import ../state/placement
import ./sheet { Sheet }

pub view Printout() {
  <div class="controls">
    <p class="muted">"Print at 100%, on A4 or Letter paper."</p>
    <button class="primary" on.click={Window.print()}><Icon name={icons.printer}/>"Print"</button>
  </div>
  <Sheet plan={placement.plan}/>
}
