// Saves the fleet to a file and opens it again, as a backup or to pass to a colleague.
import browser
import icons { Icon }
import json
import storage
import uploads
import widgets/toasts
import ../rules/fleet { Fleet }
import ../state/garage

action open_file(file: File) {
  queue if running

  text = await Files.read_text(file) else return refuse("it isn't text")
  opened = json.decode<Fleet>(text) catch problem { return refuse("{problem}") }
  garage.change(fleet => fleet = copy opened)
  toasts.show(
    "Opened {opened.models.size.with_noun("model", "models")}. Undo brings back the fleet that you had."
  )
}

fn refuse(why: Str) { toasts.show("That file isn't a fleet: {why}", kind: :error) }

pub view UnreadableFleets() {
  var texts = garage.unreadable_texts()
  live other_tabs = storage.watch("fleet", on.outside_change: @texts = garage.unreadable_texts())

  // The watch doesn't hear this tab's own saves.
  task look_again {
    restart on garage.fleet

    @texts = garage.unreadable_texts()
  }

  for i, text in @texts key i {
    number = if @texts.size == 1 { "" } else { " {i + 1}" }
    <div class="unreadable alert warning row">
      <span>"This browser still holds a saved fleet that can't be read."</span>
      <button class="end" on.click={Files.download(File([text], "unreadable fleet{number}.json"))}>
        <Icon name={icons.download}/>"Save unreadable text{number} to a file"
      </button>
    </div>
  }
}

pub view FleetFile() {
  <div class="row">
    <span class="muted">"Your fleet is kept only in this browser."</span>
    <button
      class="ghost end"
      on.click={Files.download(File([json.encode(garage.fleet)], "fleet.json"))}
    >
      <Icon name={icons.download}/>"Save to a file"
    </button>
    <uploads.FileButton
      class="ghost"
      accept=".json"
      multiple={false}
      on.files={for file in value { open_file(file) }}
    >
      <Icon name={icons.folder_open}/>"Replace from a file"
    </uploads.FileButton>
  </div>
}
