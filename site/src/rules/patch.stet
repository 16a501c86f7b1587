// A shape on the glass, kept as one strip for each millimeter of its height.
import ./geometry { Rect }

// Most questions about a patch can be settled by its bounds, without a look at each strip.
pub type Patch { pub readonly strips: List<Rect>, pub readonly bounds: Rect }
  claim not @strips.is_empty()
  claim every strip in @strips { encloses(@bounds, strip) }

spec fn encloses(outer: Rect, inner: Rect) -> Bool {
  outer.left <= inner.left
    and inner.right <= outer.right
    and outer.top <= inner.top
    and inner.bottom <= outer.bottom
}

pub fn Patch.of(take strips: List<Rect>) -> Patch? {
  claim if result is some(patch) { patch.strips == strips } else { strips.is_empty() }

  var bounds = try strips.first()
  for strip in strips {
    bounds = Rect {
      left: min(bounds.left, strip.left),
      right: max(bounds.right, strip.right),
      top: min(bounds.top, strip.top),
      bottom: max(bounds.bottom, strip.bottom),
    }
  }

  Patch { strips, bounds }
}

pub fn Patch.touches(self, rect: Rect) -> Bool {
  claim result == any strip in @strips { strip.touches(rect) }

  @bounds.touches(rect) and @strips.any(strip => strip.touches(rect))
}
