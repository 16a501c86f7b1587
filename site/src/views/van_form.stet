// The open model's measurements.
import widgets/toasts
import ../rules/glass { Side }
import ../rules/names { Name }
import ../rules/van { Driver, Van }
import ../rules/wipers { Wiper }
import ../state/garage
import ./area_form { AreaForm }
import ./fields { Group, Measure, Section }

fn set(change: pure fn(edit Van)) { garage.change_model(model => change(edit model.van)) }

fn rename(name: Name) {
  id = garage.model.id
  if not garage.change(fleet => fleet.rename(id, name)) {
    toasts.show("There's already a model called “{name}”.", kind: :warning)
  }
}

pub view VanForm() {
  <label class="name">
    "Model name" <input id="model-name" value={garage.model.name} on.change={rename(value)}/>
  </label>
  <GlassFields/>
  <Section
    title="Wipers"
    hint="Across is from the centerline. As seen from the cab, left is negative."
  >
    for i, wiper in garage.van.wipers key i { <WiperFields i={i} wiper={wiper}/> }
    <button class="whole" on.click={set(it => it.wipers.push(Wiper { ..it.wipers[0], across: 0 }))}>
      "Add a wiper"
    </button>
  </Section>
  <MirrorFields/>
  <AreaForm/>
  <Section
    title="Drivers' eyes"
    hint="Measure plumb and level from the glass's bottom edge. As seen from the cab, left is negative. List your shortest driver and your tallest. Every eye position on the straight line between any two listed drivers is protected too."
  >
    for i, driver in garage.van.drivers key i { <DriverFields i={i} driver={driver}/> }
    <button class="whole" on.click={set(it => it.add_driver())}>"Add a driver"</button>
  </Section>
  <PowerFields/>
}

view GlassFields() {
  pane = garage.van.glass

  <Section
    title="Windshield"
    hint="Measure along the glass, inside the trim. A slope of 90° is upright."
    is_open={true}
  >
    <Measure
      label="Top width"
      amount={pane.top_width}
      on.change={set(it => it.glass.top_width = value)}
    />
    <Measure
      label="Bottom width"
      amount={pane.bottom_width}
      on.change={set(it => it.glass.bottom_width = value)}
    />
    <Measure
      label="Glass height"
      amount={pane.height}
      on.change={set(it => it.glass.height = value)}
    />
    <Measure
      label="Slope"
      unit="°"
      amount={pane.slope}
      on.change={set(it => it.glass.slope = value)}
    />
    <Measure label="Tinted band" amount={pane.tint} on.change={set(it => it.glass.tint = value)}/>
  </Section>
}

view WiperFields(i: Size, wiper: Wiper) {
  <Group title="Wiper {i + 1}">
    <Measure
      label="Pivot across"
      amount={wiper.across}
      on.change={set(it => it.wipers[i].across = value)}
    />
    <Measure
      label="Below the glass"
      amount={wiper.drop}
      on.change={set(it => it.wipers[i].drop = value)}
    />
    <Measure
      label="Pivot to tip"
      amount={wiper.reach}
      on.change={set(it => it.wipers[i].reach = value)}
    />
    <Measure
      label="Blade length"
      amount={wiper.blade}
      on.change={set(it => it.wipers[i].blade = value)}
    />
    <Measure
      label="Angle at rest"
      unit="°"
      amount={wiper.rest_angle}
      on.change={set(it => it.wipers[i].rest_angle = value)}
    />
    <Measure
      label="Sweep"
      unit="°"
      amount={wiper.sweep_angle}
      on.change={set(it => it.wipers[i].sweep_angle = value)}
    />
    <SideField
      label="Rests pointing"
      side={wiper.rests_to}
      on.change={set(it => it.wipers[i].rests_to = value)}
    />
    <button
      class="ghost"
      aria-label="Remove wiper {i + 1}"
      disabled={garage.van.wipers.size == 1}
      on.click={set(it => { _ = it.wipers.remove(i) })}
    >
      "Remove"
    </button>
  </Group>
}

view MirrorFields() {
  mirror = garage.van.mirror

  <Section
    title="Mirror"
    hint="The glass that the mirror and any sensor cover. Measure to its middle, from the centerline and the top edge. As seen from the cab, left is negative."
  >
    <label class="whole">
      <input
        type="checkbox"
        role="switch"
        checked={mirror.is_fitted}
        on.change={set(it => it.mirror.is_fitted = checked)}
      />
      "Has a mirror"
    </label>
    if mirror.is_fitted {
      <Measure
        label="Mirror across"
        amount={mirror.across}
        on.change={set(it => it.mirror.across = value)}
      />
      <Measure
        label="Mirror down"
        amount={mirror.down}
        on.change={set(it => it.mirror.down = value)}
      />
      <Measure
        label="Mirror width"
        amount={mirror.width}
        on.change={set(it => it.mirror.width = value)}
      />
      <Measure
        label="Mirror height"
        amount={mirror.height}
        on.change={set(it => it.mirror.height = value)}
      />
    }
  </Section>
}

view DriverFields(i: Size, driver: Driver) {
  <Group title="Driver {i + 1}">
    <label class="whole">
      "Name" <input value={driver.name} on.change={set(it => it.drivers[i].name = copy value)}/>
    </label>
    <Measure
      label="Eyes above"
      amount={driver.height}
      on.change={set(it => it.drivers[i].height = value)}
    />
    <Measure
      label="Eyes behind"
      amount={driver.setback}
      on.change={set(it => it.drivers[i].setback = value)}
    />
    <Measure
      label="Across (left is −)"
      amount={driver.across}
      on.change={set(it => it.drivers[i].across = value)}
    />
    <button
      class="ghost"
      aria-label="Remove driver {i + 1}"
      disabled={garage.van.drivers.size == 1}
      on.click={set(it => { _ = it.drivers.remove(i) })}
    >
      "Remove"
    </button>
  </Group>
}

view PowerFields() {
  power = garage.van.power

  <Section
    title="Power"
    hint="The cable leaves the glass at a bottom corner, left or right as seen from the cab. Measure its run from there to the fuse box."
  >
    <SideField label="Power side" side={power.side} on.change={set(it => it.power.side = value)}/>
    <Measure label="Run to power" amount={power.run} on.change={set(it => it.power.run = value)}/>
  </Section>
}

view SideField(label: Str, side: Side, on.change: Side) {
  <label>
    {label}
    <select value={side} on.change={on.change(value)}>
      for choice in Side.all { <option value={choice.name}>{choice.name}</option> }
    </select>
  </label>
}
