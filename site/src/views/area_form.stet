// The open model's keep-out areas.
import widgets/toasts
import ../rules/areas { Area, AreaKind, most_areas }
import ../rules/names { Name }
import ../state/garage
import ./fields { Group, Measure, Section }

fn set(i: Size, change: pure fn(edit Area)) {
  garage.change_model(model => change(edit model.van.areas[i]))
}

// Every change saves the fleet, so the name is tried on a copy, and one that's refused saves
// nothing.
fn rename(i: Size, name: Name) {
  var renamed = copy garage.model
  if renamed.rename_area(i, name) {
    set(i, it => it.name = renamed.van.areas[i].name)
  } else {
    toasts.show("This model already has an area called “{name}”.", kind: :warning)
  }
}

pub view AreaForm() {
  is_full = garage.van.areas.size == most_areas

  <Section
    title="Keep-out areas"
    hint="The camera's body keeps out of every area. Its required view also keeps out of a sticker or a fitting, and its cable out of a fitting. Measure to the middle, as for the mirror. As seen from the cab, left is negative."
  >
    for i, area in garage.van.areas key i { <AreaFields i={i} area={area}/> }
    <button
      class="whole"
      disabled={is_full}
      on.click={garage.change_model(model => model.van.add_area())}
    >
      "Add an area"
    </button>
    if is_full {
      <small class="muted whole">"A model can have at most {most_areas} areas."</small>
    }
  </Section>
}

view AreaFields(i: Size, area: Area) {
  <Group title="Area {i + 1}">
    <label class="whole">"Area name" <input value={area.name} on.change={rename(i, value)}/></label>
    <label class="whole">
      "Kind"
      <select value={area.kind} on.change={set(i, it => it.kind = value)}>
        for kind in AreaKind.all { <option value={kind.name}>{kind.label}</option> }
      </select>
    </label>
    <Measure label="Area across" amount={area.across} on.change={set(i, it => it.across = value)}/>
    <Measure label="Area down" amount={area.down} on.change={set(i, it => it.down = value)}/>
    <Measure label="Area width" amount={area.width} on.change={set(i, it => it.width = value)}/>
    <Measure label="Area height" amount={area.height} on.change={set(i, it => it.height = value)}/>
    <Measure
      label="Keep clear by"
      amount={area.margin}
      on.change={set(i, it => it.margin = value)}
    />
    <button
      class="ghost"
      aria-label="Remove area {i + 1}"
      on.click={garage.change_model(model => { _ = model.van.areas.remove(i) })}
    >
      "Remove"
    </button>
  </Group>
}
