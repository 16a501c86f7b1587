// The places on the glass that a camera keeps out of, apart from the mirror.
import json { Json }
import ./geometry { Point, Rect }
import ./glass { Across }
import ./names { Name }

pub const most_areas = 12

pub type AreaDrop = Int where 0 <= it <= 1400, "Enter 0 to 1400 mm."
pub type AreaWidth = Int where 10 <= it <= 2600, "Enter 10 to 2600 mm."
pub type AreaHeight = Int where 10 <= it <= 1400, "Enter 10 to 1400 mm."
pub type Margin = Int where 0 <= it <= 200, "Enter 0 to 200 mm."

// Every kind keeps the camera's body out.
pub table AreaKind | label: Str      | bars_view: Bool | bars_cable: Bool {
  fitting          | "Fitting"       | true            | true
  sticker          | "Sticker"       | true            | false
  no_mount         | "No-mount zone" | false           | false
}

// `across` and `down` go to its middle. `margin` is "Keep clear by", and is only for the body.
pub data Area is Json {
  name: Name,
  kind: AreaKind,
  across: Across,
  down: AreaDrop,
  width: AreaWidth,
  height: AreaHeight,
  margin: Margin = 10,
}

pub type Areas = List<Area> where it.size <= most_areas, "must be at most 12 areas"

// A check or a warning knows an area only by its name.
pub fn have_own_names(areas: [Area]) -> Bool { names.are_distinct(areas.map(area => area.name)) }

// Without `inline`, the search takes twice as long in Chromium when there are 12 areas.
pub inline fn Area.middle(self) -> Point { Point { x: @across, y: @down } }
pub fn Area.rect(self) -> Rect { Rect.around(@middle(), @width, @height) }
