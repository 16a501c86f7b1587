// Every figure on a sheet, as it's printed in either unit. The views that lay them out needn't know
// which that is.
import ./rules/cable { Cable }
import ./rules/geometry { Point }
import ./rules/inches { Cut }
import ./rules/plan { Plan }
import ./rules/scene { Scene }
import ./rules/survey
import ./rules/tape
import ./wording { in_inches }

// A model with no template has only the footer's.
pub data Figures { template: TemplateFigures?, footer: FooterFigures }

// The figures are for this position and this cable, which the sheet also draws. `drawn_down` is the
// distance down as the drawing has it, and `total` goes under the legs.
pub data TemplateFigures {
  at: Point,
  cable: Cable,
  down: Text,
  drawn_down: Text,
  across: Text,
  leeway: Text,
  legs: List<Text>,
  total: Text,
  cable_length: Text,
  bar: Bar,
  note: Text? = none,
}

// The bar under the cutout shows whether a sheet was printed at full size.
pub data Bar { millimeters: F64, name: Text }

pub data FooterFigures {
  top_width: Text,
  bottom_width: Text,
  height: Text,
  tint: Text,
  camera: Text,
}

pub fn Figures.new(plan: Plan, is_in_inches: Bool) -> Figures {
  if is_in_inches {
    Figures { template: template_in_inches(plan), footer: footer(plan.scene, sizes_in_inches) }
  } else {
    Figures { template: metric_template(plan), footer: footer(plan.scene, metric_sizes) }
  }
}

fn metric_template(plan: Plan) -> TemplateFigures? {
  (at, cable) = (try plan.outcome.position(), try plan.cable())
  leeway = survey.leeway(plan.scene, at)
  TemplateFigures {
    at,
    cable,
    down: "{at.y} mm",
    drawn_down: "{at.y}",
    across: wording.across(at.x),
    leeway: if leeway == 0 { "none" } else { "±{leeway} mm" },
    legs: cable.legs.map(leg => "{leg.length.with_commas()} mm"),
    total: "{cable.length.with_commas()} mm",
    cable_length: wording.meters(cable.length),
    bar: Bar { millimeters: 100.0, name: "100 mm" },
  }
}

const moved_note = "The camera would fail a check at the nearest eighth of an inch, "
  + "so this sheet has the next one. Measure just as it says."

const metric_note = "The camera would fail a check at each eighth of an inch around this position, "
  + "so it's in millimeters. Use a metric tape, or ask for a position with more room."

fn template_in_inches(plan: Plan) -> TemplateFigures? {
  (scene, at, cable) = (plan.scene, try plan.outcome.position(), try plan.cable())
  (down, across, spare, note): (Text, Text, Size, Text?) = match tape.mark_for(scene, at) {
    some(mark) => (
      in_inches(mark.down),
      wording.to_side(mark.across, in_inches(mark.across.abs())),
      tape.spare_eighths(scene, mark),
      if mark == tape.nearest_mark(at) { none } else { moved_note },
    )
    none => ("{at.y} mm", wording.across(at.x), 0, metric_note)
  }

  cut = Cut.of(cable)
  TemplateFigures {
    at,
    cable,
    down,
    drawn_down: down,
    across,
    leeway: if spare == 0 { "none" } else { "±{in_inches(spare)}" },
    legs: cut.legs.map(leg => in_inches(leg)),
    total: wording.in_feet(cut.length),
    cable_length: wording.in_feet(cut.length),
    bar: Bar { millimeters: 101.6, name: "4 in" },
    note,
  }
}

fn footer(scene: Scene, write: fn([Int]) -> Text) -> FooterFigures {
  (pane, camera) = (scene.van.glass, scene.kit.camera)
  FooterFigures {
    top_width: write([pane.top_width]),
    bottom_width: write([pane.bottom_width]),
    height: write([pane.height]),
    tint: write([pane.tint]),
    camera: write([camera.width, camera.height, camera.depth]),
  }
}

fn metric_sizes(sizes: [Int]) -> Text { "{sizes.map(size => "{size}").join(" × ")} mm" }

fn sizes_in_inches(sizes: [Int]) -> Text {
  "{sizes.map(size => wording.mixed_number(inches.nearest(size))).join(" × ")} in"
}
