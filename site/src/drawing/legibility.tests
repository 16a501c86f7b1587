// Judges a label as a reader would, with none of the layout's own reasoning.
import random { Rng }
import ../rules/areas { Area, AreaKind }
import ../rules/fixtures { area }
import ../rules/geometry { Point, Rect }

// `tip` is the far end of the label's line, if it has one.
pub data Drawn { box: Rect, tip: Point? }

fn gap(a: Rect, b: Rect) -> Int {
  max(0, max(max(a.left - b.right, b.left - a.right), max(a.top - b.bottom, b.top - a.bottom)))
}

// Says what's wrong with each label that could mislead. `unlabeled` has the mirror and the camera.
pub fn misreadings(
  areas: [Area],
  unlabeled: [Rect],
  labels: [Drawn],
  font_size: Int,
) -> List<Text> {
  var found = List<Text>()
  for i, label in labels {
    others = areas[..i] + areas[i + 1..]
    problem = if label.tip is some(tip) {
      end = Rect.around(tip, 0, 0)
      if gap(label.box, end) < font_size / 2 {
        some("has a line that's too short to see")
      } else {
        line_problem(end, areas[i].rect(), unlabeled + others.map(Area.rect), labels)
      }
    } else {
      place_problem(label.box, areas[i].rect(), others, unlabeled, font_size)
    }

    if problem is some(what) { found.push("{areas[i].name}: {what}") }
  }

  found
}

fn place_problem(box: Rect, own: Rect, others: [Area], unlabeled: [Rect], font_size: Int) -> Str? {
  if gap(box, own) > font_size { return "is far from its area" }

  // A label is read as that of whatever it's on, or is nearest to above or below.
  reach = Rect { ..box, top: box.top - gap(box, own), bottom: box.bottom + gap(box, own) }
  if unlabeled.any(shape => shape.touches(reach)) { return "could be the mirror's or the camera's" }

  for other in others {
    // A zone is only ground to write on, and so is anything that's behind the area itself.
    is_ground = other.rect().encloses(own) and (other.kind == :no_mount or own.encloses(box))
    if not is_ground and other.rect().touches(reach) { return "could be another area's" }
  }

  none
}

fn line_problem(tip: Rect, own: Rect, shapes: [Rect], labels: [Drawn]) -> Str? {
  if not own.encloses(tip) { return "has a line that misses its area" }
  if labels.any(label => label.box.touches(tip)) { return "has a line that ends under a label" }
  rivals = shapes.filter(shape => not shape.encloses(own))
  if rivals.any(rival => rival.touches(tip))
      and has_bare_spot(own, rivals + labels.map(it => it.box)) {
    return "has a line that ends on something else"
  }

  none
}

fn has_bare_spot(own: Rect, covers: [Rect]) -> Bool {
  for x in own.left + 1..own.right by 7 {
    for y in own.top + 1..own.bottom by 7 {
      spot = Rect.around(Point { x, y }, 2, 2)
      if always_drawn.encloses(spot) and not covers.any(cover => cover.touches(spot)) {
        return true
      }
    }
  }

  false
}

// An area may run out of the Panel van's drawings, but they all have this much.
const always_drawn = Rect { left: -700, right: 700, top: 0, bottom: 1000 }

// Areas of every size, which crowd around the Panel van's mirror and camera, and around each other.
pub fn crowded_areas(edit rng: Rng, count: Int) -> List<Area> {
  var areas = List<Area>()
  for i in 0..count {
    (spread, largest) = ([0, 150, 500][rng.below(3)], [60, 150, 600][rng.below(3)])
    middle = (rng.between(-spread, spread), rng.between(30, 150 + spread))
    size = (rng.between(10, 2 * largest), rng.between(10, largest))
    areas.push(area("Area {i + 1}", AreaKind.all[rng.below(3)], middle, size))
  }

  areas
}
