// Moves the camera with a pointer or the arrow keys.
import browser
import ../rules/geometry { Point }
import ../rules/grid
import ./garage
import ./placement
import ./screens

// `grip` goes from the pointer to the camera's middle, and `trial` is the position that was being
// tried before the drag.
data Drag { pointer: Int, model_id: Int, grip: Point, trial: Point? }

var drag: Drag? = none

// If another model is opened partway through a drag, the drag mustn't move that one's camera.
live held = if @drag is some(drag) and drag.model_id == garage.model.id { some(drag) } else { none }

pub live is_dragging = @held is not none

// Once the drawing has gone, nothing would hear the pointer let go.
task give_up_on_leaving {
  restart on screens.current

  cancel()
}

// A field sends what's been typed once it loses the focus, and a finger's press doesn't take that
// from it as a mouse's does. The entry arrives only once the pointer's handler waits.
fn take_in_typing() {
  document.element("svg#windshield").focus(focus_visible: false, prevent_scroll: true)
  await next_draw()
}

// A press on the camera picks it up where it is, and a press elsewhere brings it there.
pub action begin(pointer: Int, at: Point) {
  overlap if running

  if @held is some(other) and other.pointer != pointer { return }
  start = placement.position
  is_on_camera = garage.kit.camera.body(start).touches(geometry.Rect.around(at, 0, 0))
  grip = if is_on_camera {
    Point { x: start.x - at.x, y: start.y - at.y }
  } else {
    Point { x: 0, y: 0 }
  }

  @drag = Drag { pointer, model_id: garage.model.id, grip, trial: placement.trial }
  await take_in_typing()
  follow(pointer, at)
}

pub fn follow(pointer: Int, at: Point) {
  if @held is some(drag) and drag.pointer == pointer {
    placement.try_at(Point { x: at.x + drag.grip.x, y: at.y + drag.grip.y })
  }
}

pub action finish(pointer: Int) {
  overlap if running

  if @drag?.pointer != pointer { return }

  // A field may have been typed in since the press.
  await take_in_typing()
  if @is_dragging { placement.put_down() }
  @drag = none
}

pub fn cancel() {
  if @held is some(drag) {
    if drag.trial is some(at) { placement.try_at(at) } else { placement.end_trial() }
  }

  @drag = none
}

pub fn press(key: KeyEvent) {
  if key.key == "Escape" { return cancel() }
  (across, down) = direction(key.key) else return
  if key.alt or key.ctrl or key.meta or @is_dragging { return }
  key.prevent_default()
  stride = if key.shift { 10 * grid.step } else { grid.step }
  at = placement.position
  placement.move_to(Point { x: at.x + across * stride, y: at.y + down * stride })
}

table direction(key: Str) -> (Int, Int)? {
  "ArrowLeft"  => (-1, 0)
  "ArrowRight" => (1, 0)
  "ArrowUp"    => (0, -1)
  "ArrowDown"  => (0, 1)
  else         => none
}
