// Finds where a road camera can go on each van's windshield, and prints the mounting templates.
import icons { Icon }
import widgets/shortcuts
import widgets/tabs
import widgets/toasts
import widgets/tooltips
import ./state/garage
import ./state/screens { Screen }
import ./views/fleet_list { FleetList }
import ./views/printout { Printout }
import ./views/workbench { Workbench }

type Command = undo | redo

live commands = [
  shortcuts.Command { id: Command.undo, label: "Undo", keys: "mod+z" },
  shortcuts.Command { id: Command.redo, label: "Redo", keys: "mod+shift+z" },
]

view Page() {
  var listener = shortcuts.Listener()

  fn press(key: KeyEvent) {
    match @listener.press(key, @commands) {
      some(:undo) => garage.step_back()
      some(:redo) => garage.step_forward()
      none => {}
    }
  }

  <div on.keydown={press(event)}>
    <TopBar/>
    <main>
      if garage.is_unreadable {
        <p class="alert danger">
          "The fleet that's saved in this browser can't be read, so these are the samples."
        </p>
      }
      <tabs.Panel id="screens">
        match screens.current {
          :place => <Workbench/>
          :template => <Printout/>
          :fleet => <FleetList/>
        }
      </tabs.Panel>
    </main>
    <toasts.ToastList/>
    <tooltips.Tooltips/>
  </div>
}

view TopBar() {
  <header class="bar">
    <h1><Icon name={icons.webcam}/>"Windshield Camera Placement"</h1>
    <tabs.Tabs
      id="screens"
      aria-label="Screens"
      items={Screen.all}
      selected={screens.current}
      on.select={screens.show(value)}
    >
      view label(screen) { {screen.label} }
    </tabs.Tabs>
    <div class="tools">
      <select aria-label="Van model" value={garage.model.id} on.change={garage.open(value)}>
        for model in garage.fleet.models { <option value={model.id}>{model.name}</option> }
      </select>
      <button
        class="ghost icon"
        aria-label="Undo"
        data-tip="Undo"
        disabled={not garage.can_undo}
        on.click={garage.step_back()}
      >
        <Icon name={icons.undo_2}/>
      </button>
      <button
        class="ghost icon"
        aria-label="Redo"
        data-tip="Redo"
        disabled={not garage.can_redo}
        on.click={garage.step_forward()}
      >
        <Icon name={icons.redo_2}/>
      </button>
    </div>
  </header>
}
