// A template's figures, as its sheet prints them in either unit.
import ./rules/cable { Cable }
import ./rules/geometry { Point }
import ./rules/inches { Cut }
import ./rules/scene { Scene }
import ./rules/survey
import ./rules/tape
import ./wording { in_inches }

// `drawn_down` is the distance down as the drawing has it, and `total` goes under the legs.
pub data Figures {
  down: Text,
  drawn_down: Text,
  across: Text,
  leeway: Text,
  legs: List<Text>,
  total: Text,
  cable: Text,
  note: Text? = none,
}

pub fn Figures.metric(scene: Scene, at: Point, cable: Cable) -> Figures {
  leeway = survey.leeway(scene, at)
  Figures {
    down: "{at.y} mm",
    drawn_down: "{at.y}",
    across: wording.across(at.x),
    leeway: if leeway == 0 { "none" } else { "±{leeway} mm" },
    legs: cable.legs.map(leg => "{leg.length.with_commas()} mm"),
    total: "{cable.length.with_commas()} mm",
    cable: wording.meters(cable.length),
  }
}

const moved_note = "The camera would fail a check at the nearest eighth of an inch, "
  + "so this sheet has the next one. Measure just as it says."

const metric_note = "The camera would fail a check at each eighth of an inch around this position, "
  + "so it's in millimeters. Use a metric tape, or ask for a position with more room."

pub fn Figures.in_inches(scene: Scene, at: Point, cable: Cable) -> Figures {
  (down, across, leeway, note): (Text, Text, Size, Text?) = match tape.mark_for(scene, at) {
    some(mark) => (
      in_inches(mark.down),
      wording.to_side(mark.across, in_inches(mark.across.abs())),
      tape.spare_eighths(scene, mark),
      if mark == tape.nearest_mark(at) { none } else { moved_note },
    )
    none => ("{at.y} mm", wording.across(at.x), 0, metric_note)
  }

  cut = Cut.of(cable)
  Figures {
    down,
    drawn_down: down,
    across,
    leeway: if leeway == 0 { "none" } else { "±{in_inches(leeway)}" },
    legs: cut.legs.map(leg => in_inches(leg)),
    total: wording.in_feet(cut.length),
    cable: wording.in_feet(cut.length),
    note,
  }
}
