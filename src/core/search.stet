// Finds where `holds` turns true, given that it's false at `low` and true at `high`. Neither of
// those is tried. If it turns more than once, any of those places may be returned.
pub fn turning_point(low: Int, high: Int, holds: fn(Int) -> Bool) -> Int {
  require low < high
  claim low < result <= high
  claim (result == high or holds(result)) and (result - 1 == low or not holds(result - 1))

  var below = low, above = high
  while above - below > 1 {
    middle = below + (above - below) / 2
    if holds(middle) { above = middle } else { below = middle }
  }

  above
}
