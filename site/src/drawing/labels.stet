// Finds a place for each area's name in a drawing, or for its number where the name has no room.
import ../rules/areas { Area }
import ../rules/geometry { Point, Rect }
import ./boxes { cells, crosses, distance, dot, middle, places, squeeze_in, surrounds, touches_any }
import ./fonts

// A name would hide an area that's under 100 mm high, which is about two lines on a sheet.
const least_height_for_name = 100

// A name's middle is half a line below such an area. The line is a sheet's, which is the taller, so
// the name clears its area in both drawings.
const name_offset = line_height(fonts.sheet_area) / 2

// In the outer eighth of the frame, a name of ordinary length that was centered could be cut off.
const side_share = 8

// These are in font sizes. A number with a line goes a little farther to be on bare glass, and
// farther still to keep the lines in the open.
const farther_for_bare_glass = 4
const farther_for_open_lines = 12

// A free place is looked for within this many font sizes first, since searching all of a large
// frame is slow, and is seldom needed.
const nearby_range = 6

// Labels stay within `frame`, and off whatever is `taken`. The `unlabeled` shapes, such as the
// mirror, would seem to be named by any label that was put on them.
pub data Canvas { frame: Rect, font_size: Size, taken: List<Rect>, unlabeled: List<Rect> }

pub type Anchor = start | middle | end

// `area` is a place in the model's list. `box` is all that the text may cover, and `anchor` is the
// part of it that the text keeps to. A label that `is_number` needs a line in the key. One that
// isn't plainly its area's has a line to `tip`.
pub data Label {
  key area: Size,
  text: Text,
  box: Rect,
  anchor: Anchor = :middle,
  is_number: Bool = false,
  tip: Point? = none,
}

pub fn Label.at(self) -> Point {
  x = match @anchor {
    :start => @box.left
    :middle => (@box.left + @box.right) / 2
    :end => @box.right
  }

  Point { x, y: (@box.top + @box.bottom) / 2 }
}

// Returns a label for each area, in the same order.
pub fn lay_out(areas: [Area], canvas: Canvas) -> List<Label> {
  names = List.filled_by(areas.size, i => name_label(areas, i, canvas))
  var labels =
    names.filter(name => is_uncrowded(name, names, canvas) and is_plain(name, areas, canvas))
  var unplaced = List<Size>()
  for i in 0..areas.size {
    if labels.any(label => label.area == i) { continue }
    if number_on_area(areas, i, labels, canvas) is some(label) {
      labels.push(label)
    } else {
      unplaced.push(i)
    }
  }

  // Every line's end is chosen first, so that no later number can cover one.
  tips = unplaced.map(i => tip_on(areas, i, labels, canvas))
  for n, i in unplaced {
    labels.push(number_with_line(areas, i, tips[n], tips, labels, canvas))
  }

  labels.sorted_by(label => label.area)
}

fn name_label(areas: [Area], i: Size, canvas: Canvas) -> Label {
  (area, frame) = (areas[i], canvas.frame)
  box = text_box(area.name, Point { x: area.across, y: name_drop(area) }, canvas.font_size)

  // Near a side of the frame, a name runs inward.
  side = frame.width() / side_share
  (anchor, shift): (Anchor, Int) = if area.across < frame.left + side {
    (:start, box.width() / 2)
  } else if area.across > frame.right - side {
    (:end, -box.width() / 2)
  } else {
    (:middle, 0)
  }

  Label { area: i, text: area.name, box: box.moved(Point { x: shift, y: 0 }), anchor }
}

// How far down the middle of an area's name is.
pub fn name_drop(area: Area) -> Int {
  if area.height < least_height_for_name { area.rect().bottom + name_offset } else { area.down }
}

fn is_uncrowded(name: Label, names: [Label], canvas: Canvas) -> Bool {
  canvas.frame.encloses(name.box)
    and not touches_any(name.box, canvas.taken)
    and names.all(other => other.area == name.area or not other.box.touches(name.box))
}

// A name is read as that of whatever it's on, or is nearest to above or below.
fn is_plain(name: Label, areas: [Area], canvas: Canvas) -> Bool {
  (own, box) = (areas[name.area].rect(), name.box)
  gap = max(0, box.top - own.bottom) + clearance(canvas.font_size)
  reach = Rect { ..box, top: box.top - gap, bottom: box.bottom + gap }
  rivals = others(areas, name.area).filter(other => not is_background(other, own, name))
  not touches_any(reach, rivals.map(Area.rect) + canvas.unlabeled)
}

// A name that sticks out of its own area can lie on a zone, but would seem to name a solid thing.
fn is_background(other: Area, own: Rect, name: Label) -> Bool {
  is_on_zone = other.kind == :no_mount and other.rect().encloses(dot(name.at()))
  surrounds(other.rect(), own) and (own.encloses(name.box) or is_on_zone)
}

// A number needs no line if it's all on its area, and clear of any other that isn't all around
// that.
fn number_on_area(areas: [Area], i: Size, placed: [Label], canvas: Canvas) -> Label? {
  (own, text, size) = (areas[i].rect(), "{i + 1}", canvas.font_size)
  rivals = others(areas, i).map(Area.rect).filter(other => not surrounds(other, own))
  shunned = (rivals + canvas.unlabeled).map(shape => shape.grown(clearance(size)))
  taken = (canvas.taken + boxes_of(placed) + shunned).filter(it => it.touches(own))
  room = Canvas { ..canvas, frame: try own.overlap(canvas.frame), taken }
  box = try best_place(text_box(text, areas[i].middle(), size), room, _ => 0)
  Label { area: i, text, box, is_number: true }
}

// A line ends where the fewest other things overlap its area, and clear of their edges if it can.
fn tip_on(areas: [Area], i: Size, placed: [Label], canvas: Canvas) -> Point {
  own = areas[i].rect().overlap(canvas.frame) else areas[i].rect()
  shapes = (others(areas, i).map(Area.rect) + canvas.unlabeled).filter_map(it => it.overlap(own))
  texts = boxes_of(placed).filter_map(it => it.overlap(own))
  best = cells(shapes + texts + [own]).min_by(cell => {
    (spot, room) = (middle(cell), min(min(cell.width(), cell.height()), canvas.font_size))
    overlaps = shapes.count(shape => shape.touches(dot(spot)))
    (touches_any(dot(spot), texts), overlaps, -room, distance(spot, areas[i].middle()))
  })

  middle(best else own)
}

// `tips` has the end of every area's line, and this one's is at `tip`.
fn number_with_line(
  areas: [Area],
  i: Size,
  tip: Point,
  tips: [Point],
  placed: [Label],
  canvas: Canvas,
) -> Label {
  (text, size) = ("{i + 1}", canvas.font_size)
  (wanted, shapes) = (text_box(text, tip, size), areas.map(Area.rect) + canvas.unlabeled)
  marks = boxes_of(placed) + tips.filter(it => it != tip).map(it => dot(it).grown(tip_radius(size)))

  // It stands far enough from the tip for its line to be seen.
  room = Canvas { ..canvas, taken: canvas.taken + marks + [dot(tip).grown(size)] }

  best = best_place(wanted, room, place => {
    is_tangled = marks.any(mark => crosses(middle(place), tip, mark))
      or placed.any(other => other.tip is some(end) and crosses(other.at(), end, place))
    if is_tangled { return farther_for_open_lines * size }
    if touches_any(place, shapes) { farther_for_bare_glass * size } else { 0 }
  })

  // Only a drawing that's full of text has no free place.
  box = best else squeeze_in(wanted, room.frame, room.taken) else wanted
  Label { area: i, text, box, is_number: true, tip }
}

// The free place that's nearest to the one that's wanted, counting its `penalty` as distance.
fn best_place(wanted: Rect, canvas: Canvas, penalty: fn(Rect) -> Int) -> Rect? {
  nearby = canvas.frame.overlap(wanted.grown(nearby_range * canvas.font_size)) else canvas.frame
  for frame in [nearby, canvas.frame] {
    free = places(wanted, frame).filter(place => not touches_any(place, canvas.taken))
    best = free.min_by(place => distance(middle(place), middle(wanted)) + penalty(place))
    if best is not none { return best }
  }

  none
}

fn others(areas: [Area], i: Size) -> List<Area> { areas[..i] + areas[i + 1..] }
fn boxes_of(labels: [Label]) -> List<Rect> { labels.map(label => label.box) }

// A label that's nearer than this to another shape might be read as that one's.
fn clearance(font_size: Size) -> Size { font_size / 2 }

// A line ends in a dot that's about as wide as a digit.
pub fn tip_radius(font_size: Size) -> Size { font_size / 4 }

// This leaves room for the parts of letters that reach above and below the rest.
fn line_height(font_size: Size) -> Size { font_size * 5 / 4 }

// The font is the reader's own, so this allows for a wide one, and for half a space at each end.
pub fn text_box(text: Str, at: Point, font_size: Size) -> Rect {
  var hundredths = widest(' ')
  for letter in text.chars { hundredths += widest(letter) }
  Rect.around(at, hundredths * font_size / 100, line_height(font_size))
}

// In hundredths of the font's size. These are enough for DejaVu Sans Bold, which is very wide.
fn widest(letter: Char) -> Size {
  match letter {
    ' ' | '\'' | ',' | '-' | '.' | 'I' | 'f' | 'i' | 'j' | 'l' | 'r' | 't' => 50
    '%' | '&' | '@' | 'M' | 'W' | 'm' | 'w' => 111
    '0'..='9' | 'a'..='z' => 72
    '!'..='~' => 86
    else => 140
  }
}
