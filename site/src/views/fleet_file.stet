// Saves the fleet to a file and opens it again, as a backup or to pass to a colleague.
import browser
import icons { Icon }
import json
import uploads
import widgets/toasts
import ../rules/fleet { Fleet }
import ../state/garage

action open_file(file: File) {
  queue if running

  text = await Files.read_text(file) else return refuse("it isn't text")
  opened = json.decode<Fleet>(text) catch problem { return refuse("{problem}") }
  garage.change(fleet => fleet = copy opened)
  toasts.show(
    "Opened {opened.models.size.with_noun("model", "models")}. Undo brings back the fleet that you had."
  )
}

fn refuse(why: Str) { toasts.show("That file isn't a fleet: {why}", kind: :error) }

pub view FleetFile() {
  <div class="row">
    <span class="muted">"Your fleet is kept only in this browser."</span>
    <button
      class="ghost end"
      on.click={Files.download(File([json.encode(garage.fleet)], "fleet.json"))}
    >
      <Icon name={icons.download}/>"Save to a file"
    </button>
    <uploads.FileButton
      class="ghost"
      accept=".json"
      multiple={false}
      on.files={for file in value { open_file(file) }}
    >
      <Icon name={icons.folder_open}/>"Replace from a file"
    </uploads.FileButton>
  </div>
}
