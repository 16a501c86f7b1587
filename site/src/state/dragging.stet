// Moves the camera with a pointer or the arrow keys.
import ../rules/geometry { Point }
import ../rules/grid
import ./garage
import ./placement
import ./screens

// `grip` goes from the pointer to the camera's middle, and `start` is where the camera was.
data Drag { pointer: Int, model_id: Int, grip: Point, start: Point }

var drag: Drag? = none

// If another model is opened partway through a drag, the drag mustn't move that one's camera.
live held = if @drag is some(drag) and drag.model_id == garage.model.id { some(drag) } else { none }

pub live is_dragging = @held is not none

// Once the drawing has gone, nothing would hear the pointer let go.
task give_up_on_leaving {
  restart on screens.current

  cancel()
}

// A press on the camera picks it up where it is, and a press elsewhere brings it there.
pub fn begin(pointer: Int, at: Point) {
  if @held is some(other) and other.pointer != pointer { return }
  start = placement.position
  is_on_camera = garage.kit.camera.body(start).touches(geometry.Rect.around(at, 0, 0))
  grip = if is_on_camera {
    Point { x: start.x - at.x, y: start.y - at.y }
  } else {
    Point { x: 0, y: 0 }
  }

  @drag = Drag { pointer, model_id: garage.model.id, grip, start }
  follow(pointer, at)
}

pub fn follow(pointer: Int, at: Point) {
  if @held is some(drag) and drag.pointer == pointer {
    placement.try_at(Point { x: at.x + drag.grip.x, y: at.y + drag.grip.y })
  }
}

pub fn finish(pointer: Int) {
  if @drag?.pointer != pointer { return }
  if @is_dragging { placement.put_down() }
  @drag = none
}

pub fn cancel() {
  if @held is some(drag) {
    if drag.start == placement.template_position {
      placement.end_trial()
    } else {
      placement.try_at(drag.start)
    }
  }

  @drag = none
}

pub fn press(key: KeyEvent) {
  if key.key == "Escape" { return cancel() }
  (across, down) = direction(key.key) else return
  if key.alt or key.ctrl or key.meta or @is_dragging { return }
  key.prevent_default()
  stride = if key.shift { 10 * grid.step } else { grid.step }
  at = placement.position
  placement.move_to(Point { x: at.x + across * stride, y: at.y + down * stride })
}

table direction(key: Str) -> (Int, Int)? {
  "ArrowLeft"  => (-1, 0)
  "ArrowRight" => (1, 0)
  "ArrowUp"    => (0, -1)
  "ArrowDown"  => (0, 1)
  else         => none
}
