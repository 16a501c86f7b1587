// Finds where a road camera can go on each van's windshield, and prints the mounting templates.
import icons { Icon }
import ./state/garage
import ./views/windshield { Windshield }

view Page() {
  <div class="app">
    <header class="bar">
      <h1><Icon name={icons.webcam}/>"Windshield Camera Placement"</h1>
      <select aria-label="Van model" value={garage.model.id} on.change={garage.open(value)}>
        for model in garage.fleet.models { <option value={model.id}>{model.name}</option> }
      </select>
    </header>
    <main><Windshield/></main>
  </div>
}
