// Lengths as a tape in inches has them, in whole eighths. An inch is 25.4 mm, so 40 eighths are
// exactly 127 mm. The claims here and in tape.stet write those numbers out, so that a slip in the
// constants below can't change them too.
import ./cable { Cable }

pub const per_inch = 8

// Both units are a whole number of parts, where a part is a 40th of a millimeter.
const parts_per_millimeter = 40
const parts_per_eighth = 127

// Cable is cut to a whole number of these eighths.
const cut_step = 6 * per_inch

pub fn rounded_down(millimeters: Int) -> Int {
  (parts_per_millimeter * millimeters).floor_div(parts_per_eighth)
}

pub fn rounded_up(millimeters: Int) -> Int {
  (parts_per_millimeter * millimeters).ceil_div(parts_per_eighth)
}

// A whole number of millimeters is never halfway between two eighths.
pub fn nearest(millimeters: Int) -> Int {
  claim 2 * (127 * result - 40 * millimeters).abs() < 127

  (parts_per_millimeter * millimeters + parts_per_eighth / 2).floor_div(parts_per_eighth)
}

pub fn millimeters_rounded_down(eighths: Int) -> Int {
  (parts_per_eighth * eighths).floor_div(parts_per_millimeter)
}

pub fn millimeters_rounded_up(eighths: Int) -> Int {
  (parts_per_eighth * eighths).ceil_div(parts_per_millimeter)
}

// Exactly how far a length in eighths is from one in millimeters.
pub fn parts_between(eighths: Int, millimeters: Int) -> Int {
  (parts_per_eighth * eighths - parts_per_millimeter * millimeters).abs()
}

// A cable's legs, and the length to cut, in eighths.
pub data Cut { legs: List<Int>, length: Int }

pub fn Cut.of(cable: Cable) -> Cut {
  // Each leg is rounded up to an eighth and their sum to six inches, and neither any further.
  claim result.legs.size == cable.legs.size
  claim every i, leg in cable.legs {
    127 * (result.legs[i] - 1) < 40 * leg.length <= 127 * result.legs[i]
  }

  claim result.legs.sum() <= result.length < result.legs.sum() + 48 and result.length % 48 == 0

  // So it's never shorter than the legs are in millimeters.
  claim 40 * cable.legs.sum(leg => leg.length) <= 127 * result.length

  legs = cable.legs.map(leg => rounded_up(leg.length))
  Cut { legs, length: legs.sum().ceil_div(cut_step) * cut_step }
}

test nearest {
  0    => 0
  1    => 0
  2    => 1
  200  => 63
  -190 => -60
  1400 => 441
}

expect (rounded_down(254), rounded_up(254)) == (80, 80)
expect (rounded_down(255), rounded_up(255)) == (80, 81)
expect (rounded_down(-255), rounded_up(-255)) == (-81, -80)

expect (millimeters_rounded_down(80), millimeters_rounded_up(80)) == (254, 254)
expect (millimeters_rounded_down(-81), millimeters_rounded_up(-81)) == (-258, -257)
expect (parts_between(80, 254), parts_between(80, 255), parts_between(81, 254)) == (0, 40, 127)
