// Saves the fleet to a file and opens it again, as a backup or to pass to a colleague.
import browser
import icons { Icon }
import json
import storage
import uploads
import widgets/dialog
import widgets/toasts
import ../rules/fleet { Fleet }
import ../state/garage

fn save() {
  Files.download(File([json.encode(garage.fleet)], "fleet.json"))
}

fn model_count(fleet: Fleet) -> Text { fleet.models.size.with_noun("model", "models") }

fn replace_with(theirs: Fleet) {
  garage.change(fleet => fleet = copy theirs)
  toasts.show(
    "Opened {model_count(theirs)}. Undo brings back the fleet that you had, until you reload."
  )
}

fn refuse(why: Str) { toasts.show("That file isn't a fleet: {why}", kind: :error) }

pub view UnreadableFleets() {
  var texts = garage.unreadable_texts()
  live other_tabs = storage.watch("fleet", on.outside_change: @texts = garage.unreadable_texts())

  // The watch doesn't hear this tab's own saves.
  task look_again {
    restart on garage.fleet

    @texts = garage.unreadable_texts()
  }

  for i, text in @texts key i {
    number = if @texts.size == 1 { "" } else { " {i + 1}" }
    <div class="unreadable alert warning row">
      <span>"This browser still holds a saved fleet that can't be read."</span>
      <button class="end" on.click={Files.download(File([text], "unreadable fleet{number}.json"))}>
        <Icon name={icons.download}/>"Save unreadable text{number} to a file"
      </button>
    </div>
  }
}

pub view FleetFile() {
  // A file's fleet waits here until the manager has answered.
  var opened: Fleet? = none

  action open_file(file: File) {
    queue if running

    text = await Files.read_text(file) else return refuse("it isn't text")
    @opened = json.decode<Fleet>(text) catch problem { return refuse("{problem}") }
  }

  <div class="row">
    <span class="muted">"Your fleet is kept only in this browser."</span>
    <button class="ghost end" on.click={save()}>
      <Icon name={icons.download}/>"Save to a file"
    </button>
    <uploads.FileButton
      class="ghost"
      accept=".json"
      multiple={false}
      on.files={for file in value { open_file(file) }}
    >
      <Icon name={icons.folder_open}/>"Replace from a file"
    </uploads.FileButton>
  </div>
  if @opened is some(theirs) {
    <ReplaceQuestion theirs={theirs} on.close={@opened = none}/>
  }
}

// It stays up after a save, so that she can see that the file has arrived before she goes on.
view ReplaceQuestion(theirs: Fleet, on.close) {
  <dialog.AlertDialog
    aria-labelledby="replace-title"
    aria-describedby="replace-detail"
    on.close={on.close()}
  >
    <h2 id="replace-title">"Replace your {model_count(garage.fleet)}?"</h2>
    <p id="replace-detail">
      "The file's fleet takes the place of all your measurements, the camera's included. After a reload, Undo won't bring them back."
    </p>
    <footer>
      <button on.click={save()}><Icon name={icons.download}/>"Save mine to a file"</button>
      <button autofocus on.click={on.close()}>"Cancel"</button>
      <button
        class="danger"
        on.click={
          replace_with(theirs)
          on.close()
        }
      >
        "Replace"
      </button>
    </footer>
  </dialog.AlertDialog>
}
