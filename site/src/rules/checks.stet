// Judges one position of the camera. Each check is proved to match its rule in requirements.stet.
import ./areas { Area }
import ./geometry { Point, Rect }
import ./parked { Arm }
import ./requirements
import ./scene { Scene }
import ./wipers { clear_together }

// The edge of the glass is under trim, and the mirror needs room to be adjusted.
pub const edge_margin = 20
pub const mirror_margin = 10

// A parked wiper is taken to be a line, so this allows for its width.
const wiper_margin = 10

// A wiper, an area or a driver is known by its place in the van's list.
pub type Rule =
  | blade(Size)
  | on_glass
  | mirror
  | area(Size)
  | tint
  | wiped
  | parked
  | driver(Size)
  | between

const fit_rules = [Rule.on_glass, Rule.mirror]
const view_rules = [Rule.tint, Rule.wiped, Rule.parked]

pub fn rules(scene: Scene) -> List<Rule> {
  claim every rule in fit_rules { result.has(rule) }
  claim every rule in view_rules { result.has(rule) }
  claim every area in 0..scene.van.areas.size { result.has(:area(area)) }
  claim every wiper in 0..scene.van.wipers.size {
    requirements.blade_fits(scene, wiper) or result.has(:blade(wiper))
  }

  claim every driver in 0..scene.van.drivers.size { result.has(:driver(driver)) }
  claim result.has(:between) == (scene.van.drivers.size >= 2)

  var all = broken_blades(scene)
  all.extend(fit_rules)
  for area in 0..scene.van.areas.size { all.push(:area(area)) }
  all.extend(view_rules)
  for driver in 0..scene.van.drivers.size { all.push(:driver(driver)) }
  if scene.van.drivers.size >= 2 { all.push(:between) }
  all
}

// A blade's rule is the same at every position, so it's only listed if it's broken.
pub fn broken_blades(scene: Scene) -> List<Rule> {
  claim every rule in result {
    rule is :blade(wiper) and not requirements.blade_fits(scene, wiper)
  }

  claim every wiper in 0..scene.van.wipers.size {
    requirements.blade_fits(scene, wiper) or result.has(:blade(wiper))
  }

  var broken = List<Rule>()
  for i, wiper in scene.van.wipers {
    if not wiper.is_possible() { broken.push(:blade(i)) }
  }

  broken
}

pub spec fn is_met(scene: Scene, at: Point, rule: Rule) -> Bool {
  match rule {
    :blade(wiper) => requirements.blade_fits(scene, wiper)
    :on_glass => requirements.body_is_on_glass(scene, at)
    :mirror => requirements.is_clear_of_mirror(scene, at)
    :area(area) => requirements.is_clear_of_area(scene, at, area)
    :tint => requirements.view_is_untinted(scene, at)
    :wiped => requirements.view_is_wiped(scene, at)
    :parked => requirements.view_avoids_wipers(scene, at)
    :driver(driver) => requirements.spares_driver(scene, at, driver)
    :between => requirements.spares_drivers_between(scene, at)
  }
}

pub fn keeps(scene: Scene, at: Point, rule: Rule) -> Bool {
  claim result == is_met(scene, at, rule)

  match rule {
    :blade(i) => scene.van.wipers.get(i) is some(wiper) and wiper.is_possible()
    :on_glass => scene.van.glass.holds(scene.kit.camera.body(at).grown(edge_margin))
    :mirror => is_clear_of_mirror(scene, at)
    :area(area) => is_clear_of_area(scene, at, area)
    :tint => view_is_untinted(scene, at)
    :wiped => view_is_wiped(scene, at)
    :parked => scene.arms.all(arm => view_avoids_arm(scene, at, arm))
    :driver(driver) => spares_driver(scene, at, driver)
    :between => spares_drivers_between(scene, at)
  }
}

pub fn passes(scene: Scene, at: Point) -> Bool {
  claim result == requirements.passes(scene, at)

  if not scene.van.wipers.all(wiper => wiper.is_possible()) { return false }
  if not fit_rules.all(rule => keeps(scene, at, rule)) { return false }
  if not view_rules.all(rule => keeps(scene, at, rule)) { return false }
  for area in 0..scene.van.areas.size {
    if not is_clear_of_area(scene, at, area) { return false }
  }

  for driver in 0..scene.van.drivers.size {
    if not spares_driver(scene, at, driver) { return false }
  }

  spares_drivers_between(scene, at)
}

fn view_is_wiped(scene: Scene, at: Point) -> Bool {
  claim result == requirements.view_is_wiped(scene, at)

  lens = scene.kit.camera.lens(at)
  is_wiped(scene, lens, scene.view.bounds)
    or scene.view.strips.all(strip => is_wiped(scene, lens, strip))
}

fn is_wiped(scene: Scene, lens: Point, part: Rect) -> Bool {
  claim result == every right: Int, down: Int {
    if part.has(right, down) { requirements.is_wiped(scene, lens.x + right, lens.y + down) }
  }

  rect = part.moved(lens)
  scene.van.glass.holds(rect) and clear_together(scene.sweeps, rect)
}

fn view_avoids_arm(scene: Scene, at: Point, arm: Arm) -> Bool {
  claim result == requirements.view_avoids_arm(scene, at, arm)

  lens = scene.kit.camera.lens(at)
  if avoids_arm(arm, lens, scene.view.bounds) { return true }

  // A view that grazes the glass has very many strips, and few of them are anywhere near the arm.
  nearby = arm.surroundings(wiper_margin).moved(Point { x: -lens.x, y: -lens.y })
  scene.view.strips.all(strip => not strip.touches(nearby) or avoids_arm(arm, lens, strip))
}

fn avoids_arm(arm: Arm, lens: Point, part: Rect) -> Bool {
  claim result == every right: Int, down: Int {
    if part.has(right, down) { not arm.is_near(lens.x + right, lens.y + down, 10) }
  }

  not arm.comes_near(part.moved(lens), wiper_margin)
}

fn view_is_untinted(scene: Scene, at: Point) -> Bool {
  claim result == requirements.view_is_untinted(scene, at)

  (tint, lens) = (scene.van.glass.tint, scene.kit.camera.lens(at))
  tint == 0
    or not scene.view.touches(Rect { ..scene.view.bounds, top: -lens.y, bottom: tint - lens.y })
}

fn is_clear_of_mirror(scene: Scene, at: Point) -> Bool {
  claim result == requirements.is_clear_of_mirror(scene, at)

  mirror = scene.van.mirror.rect() else return true
  body_avoids(scene, at, mirror, mirror_margin) and view_avoids(scene, at, mirror)
}

fn is_clear_of_area(scene: Scene, at: Point, i: Size) -> Bool {
  claim result == requirements.is_clear_of_area(scene, at, i)

  area = scene.van.areas.get(i) else return false
  body_avoids(scene, at, area.rect(), area.margin) and view_avoids_area(scene, at, area)
}

pub fn view_avoids_area(scene: Scene, at: Point, area: Area) -> Bool {
  claim result == requirements.view_avoids_area(scene, at, area)

  not area.kind.bars_view or view_avoids(scene, at, area.rect())
}

fn body_avoids(scene: Scene, at: Point, rect: Rect, margin: Size) -> Bool {
  claim result == every x: Int, y: Int {
    if requirements.is_near_body(scene, at, margin, x, y) { not rect.has(x, y) }
  }

  room = scene.kit.camera.body(at).grown(margin)

  // If they overlap at all, they do at this corner.
  spec (x, y) = (max(room.left, rect.left), max(room.top, rect.top))
  prove if room.touches(rect) {
    requirements.is_near_body(scene, at, margin, x, y) and rect.has(x, y)
  }

  not room.touches(rect)
}

fn view_avoids(scene: Scene, at: Point, rect: Rect) -> Bool {
  lens = scene.kit.camera.lens(at)
  not scene.view.touches(rect.moved(Point { x: -lens.x, y: -lens.y }))
}

// The protected view is widest straight ahead, so only the slice of the body that's nearest to that
// line has to be checked.
fn spares_driver(scene: Scene, at: Point, driver: Size) -> Bool {
  claim result == requirements.spares_driver(scene, at, driver)

  some(some(eye)) = scene.eyes.get(driver) else return false
  body = scene.kit.camera.body(at)
  nearest = eye.over.x.clamp(body.left, body.right)
  slice = Rect { left: 0, right: scene.kit.camera.depth, top: body.top, bottom: body.bottom }
  not scene.driver_cone.meets(nearest - eye.over.x, slice.moved(Point {
    x: -eye.inward,
    y: -eye.over.y,
  }))
}

fn spares_drivers_between(scene: Scene, at: Point) -> Bool {
  claim result == requirements.spares_drivers_between(scene, at)

  (body, depth) = (scene.kit.camera.body(at), scene.kit.camera.depth)
  not scene.lines.any(line => line.sees(scene.driver_cone, body, depth))
}
