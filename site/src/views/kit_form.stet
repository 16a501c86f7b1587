// The measurements that all of the models share.
import widgets/toasts
import ../rules/kit { Camera, Kit }
import ../state/garage
import ./fields { Measure, Section }

fn set(change: pure fn(edit Kit)) { garage.change(fleet => change(edit fleet.kit)) }

fn set_camera(change: fn(edit Camera)) {
  var camera = copy garage.kit.camera
  change(edit camera)
  if camera.holds_its_lens() {
    set(it => it.camera = copy camera)
  } else {
    toasts.show("That would put the lens outside the camera's body.", kind: :warning)
  }
}

pub view KitForm() {
  <CameraFields/>
  <RequiredViewFields/>
  <ProtectedViewFields/>
}

view CameraFields() {
  camera = garage.kit.camera

  <Section
    title="Camera"
    hint="A box that lies flat on the glass, mount included. Measure the lens from its middle."
  >
    <Measure
      label="Body width"
      amount={camera.width}
      on.change={set_camera(it => it.width = value)}
    />
    <Measure
      label="Body height"
      amount={camera.height}
      on.change={set_camera(it => it.height = value)}
    />
    <Measure
      label="Body depth"
      amount={camera.depth}
      on.change={set_camera(it => it.depth = value)}
    />
    <Measure
      label="Lens to glass"
      amount={camera.lens_gap}
      on.change={set_camera(it => it.lens_gap = value)}
    />
    <Measure
      label="Lens right"
      amount={camera.lens_right}
      on.change={set_camera(it => it.lens_right = value)}
    />
    <Measure
      label="Lens down"
      amount={camera.lens_down}
      on.change={set_camera(it => it.lens_down = value)}
    />
    <small class="muted whole">
      "“Lens right” is as seen from the cab, behind the camera, and left is negative. Facing the lens, it's the other way around."
    </small>
    <Measure
      label="Cable slack"
      amount={garage.kit.cable_slack}
      on.change={set(it => it.cable_slack = value)}
    />
  </Section>
}

view RequiredViewFields() {
  field = garage.kit.camera.required_view

  <Section
    title="Camera's required view"
    hint="The part of its picture that has to go through wiped, untinted glass, measured from straight ahead."
  >
    <Measure
      label="Sees up"
      unit="°"
      amount={field.up}
      on.change={set_camera(it => it.required_view.up = value)}
    />
    <Measure
      label="Sees down"
      unit="°"
      amount={field.down}
      on.change={set_camera(it => it.required_view.down = value)}
    />
    <Measure
      label="Sees each side"
      unit="°"
      amount={field.side}
      on.change={set_camera(it => it.required_view.side = value)}
    />
  </Section>
}

view ProtectedViewFields() {
  field = garage.kit.driver_view

  <Section
    title="Drivers' protected view"
    hint="No part of the camera may come within these angles of straight ahead. Set them from your own rules and local law."
  >
    <Measure
      label="Clear up"
      unit="°"
      amount={field.up}
      on.change={set(it => it.driver_view.up = value)}
    />
    <Measure
      label="Clear down"
      unit="°"
      amount={field.down}
      on.change={set(it => it.driver_view.down = value)}
    />
    <Measure
      label="Clear each side"
      unit="°"
      amount={field.side}
      on.change={set(it => it.driver_view.side = value)}
    />
  </Section>
}
