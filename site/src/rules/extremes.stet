// The least and the greatest that a term can be, as a number runs from `low` to `high`. They let
// one sum answer for every point of a rectangle.

pub fn least_product(factor: Int, low: Int, high: Int) -> Int {
  claim every n in low..=high { result <= factor * n }

  factor * if factor >= 0 { low } else { high }
}

pub fn greatest_product(factor: Int, low: Int, high: Int) -> Int {
  claim every n in low..=high { factor * n <= result }

  factor * if factor >= 0 { high } else { low }
}

pub fn least_square(low: Int, high: Int) -> Int {
  claim every n in low..=high { result <= n * n }

  if low <= 0 <= high { 0 } else { min(low * low, high * high) }
}

pub fn greatest_square(low: Int, high: Int) -> Int {
  claim every n in low..=high { n * n <= result }

  max(low * low, high * high)
}
