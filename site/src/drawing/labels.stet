// Finds a place for each area's name in a drawing, or for its number where the name has no room.
import ../rules/areas { Area }
import ../rules/geometry { Point, Rect }

// Labels stay within `frame`, and off whatever is `taken`.
pub data Canvas { frame: Rect, font_size: Size, taken: List<Rect> }

pub type Anchor = start | middle | end

// `area` is a place in the model's list. `box` is all that the text may cover, and `anchor` is the
// part of it that the text keeps to. A label that `is_number` needs a line in the key.
pub data Label {
  key area: Size,
  text: Text,
  box: Rect,
  anchor: Anchor = :middle,
  is_number: Bool = false,
  has_leader: Bool = false,
}

pub fn Label.at(self) -> Point {
  x = match @anchor {
    :start => @box.left
    :middle => (@box.left + @box.right) / 2
    :end => @box.right
  }

  Point { x, y: (@box.top + @box.bottom) / 2 }
}

// Returns a label for each area, in the same order.
pub fn lay_out(areas: [Area], canvas: Canvas) -> List<Label> {
  names = List.filled_by(areas.size, i => name_label(areas, i, canvas))
  var labels = names.filter(name => is_uncrowded(name, names, areas, canvas))
  for i in 0..areas.size {
    if labels.any(label => label.area == i) { continue }
    taken = canvas.taken + labels.map(label => label.box)
    labels.push(number_label(areas, i, Canvas { ..canvas, taken }))
  }

  labels.sorted_by(label => label.area)
}

fn name_label(areas: [Area], i: Size, canvas: Canvas) -> Label {
  (area, frame) = (areas[i], canvas.frame)
  box = text_box(area.name, Point { x: area.across, y: name_drop(area) }, canvas.font_size)

  // Near a side of the frame, a name runs inward so that it isn't cut off.
  (anchor, shift): (Anchor, Int) = if area.across < frame.left + frame.width() / 8 {
    (:start, box.width() / 2)
  } else if area.across > frame.right - frame.width() / 8 {
    (:end, -box.width() / 2)
  } else {
    (:middle, 0)
  }

  Label { area: i, text: area.name, box: box.moved(Point { x: shift, y: 0 }), anchor }
}

// A name would hide a small area, so it goes just below one.
pub fn name_drop(area: Area) -> Int {
  if area.height < 100 { area.rect().bottom + 26 } else { area.down }
}

fn is_uncrowded(name: Label, names: [Label], areas: [Area], canvas: Canvas) -> Bool {
  canvas.frame.encloses(name.box)
    and not touches_any(name.box, canvas.taken)
    and not touches_any(name.box, rivals(areas, name.area))
    and names.all(other => other.area == name.area or not other.box.touches(name.box))
}

// The areas that this one's label could be mistaken for. One that's all around it is only a
// background.
fn rivals(areas: [Area], i: Size) -> List<Rect> {
  areas.map(Area.rect).filter(other => not other.encloses(areas[i].rect()))
}

fn number_label(areas: [Area], i: Size, canvas: Canvas) -> Label {
  (area, text) = (areas[i], "{i + 1}")
  middle = text_box(text, area.middle(), canvas.font_size)
  var shunned = rivals(areas, i)

  // A number would hide a small area too.
  if not area.rect().encloses(middle) { shunned.push(area.rect()) }

  // Searching all of a large frame is slow. Only one that's full of text has no free place.
  nearby = canvas.frame.overlap(middle.grown(6 * canvas.font_size)) else canvas.frame
  box = best_place(middle, shunned, Canvas { ..canvas, frame: nearby })
    else best_place(middle, shunned, canvas)
    else middle
  is_plain = area.rect().encloses(box) and not touches_any(box, shunned)
  Label { area: i, text, box, is_number: true, has_leader: not is_plain }
}

// The nearest free place, or one that's a little farther if it's off what's `shunned`.
fn best_place(wanted: Rect, shunned: [Rect], canvas: Canvas) -> Rect? {
  free = places(wanted, canvas.frame).filter(place => not touches_any(place, canvas.taken))
  free.min_by(place => {
    distance = (place.left - wanted.left).abs() + (place.top - wanted.top).abs()
    if touches_any(place, shunned) { distance + 4 * canvas.font_size } else { distance }
  })
}

// Tiles the frame with boxes that are in line with this one.
fn places(box: Rect, frame: Rect) -> List<Rect> {
  (width, height) = (box.width(), box.height())
  first_left = frame.left + (box.left - frame.left).floor_mod(width + 1)
  first_top = frame.top + (box.top - frame.top).floor_mod(height + 1)
  var found = List<Rect>()
  for top in first_top..=frame.bottom - height by height + 1 {
    for left in first_left..=frame.right - width by width + 1 {
      found.push(Rect { left, right: left + width, top, bottom: top + height })
    }
  }

  found
}

fn touches_any(box: Rect, others: [Rect]) -> Bool { others.any(other => other.touches(box)) }

// The font is the reader's own, so this allows for a wide one, and for a gap at each end.
pub fn text_box(text: Str, middle: Point, font_size: Size) -> Rect {
  var hundredths = 50
  for letter in text.chars { hundredths += widest(letter) }
  Rect.around(middle, hundredths * font_size / 100, font_size * 5 / 4)
}

// In hundredths of the font's size. These are enough for DejaVu Sans Bold, which is very wide.
fn widest(letter: Char) -> Size {
  match letter {
    ' ' | '\'' | ',' | '-' | '.' | 'I' | 'f' | 'i' | 'j' | 'l' | 'r' | 't' => 50
    '%' | '&' | '@' | 'M' | 'W' | 'm' | 'w' => 111
    '0'..='9' | 'a'..='z' => 72
    '!'..='~' => 86
    else => 140
  }
}
