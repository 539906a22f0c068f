// Bounds what a stretch of neighboring ends could cost, so that merging can pass over them all.
//
// An end is a place between two ranges. `before` has how many keys are before each, and `costs` the
// least cost of those after it.

import ./ranges { Count }

// At each end up to `last`, the cost is no less than `height - slope * before[end]`.
pub data Stretch { last: Int = 0, slope: Int = 0, height: Int = 0 }

// A row has the stretches that start at one end. Each is twice as long as the last, and starts at a
// multiple of its length. Any others have no ends.
pub const shortest = 8
pub const lengths = 9
pub type Row = [Stretch; lengths]

// How many stretches this end's row can have.
pub inline fn in_row(end: Size) -> Int { min((end / shortest).trailing_zeros() + 1, lengths) }

pub spec fn Stretch.holds(self, first: Int, costs: [Int], before: [Count]) -> Bool {
  first >= 0
    and @last < costs.size == before.size
    and every end in first..=@last { @height - @slope * before[end] <= costs[end] }
}

pub inline fn row_at(first: Int, costs: [Int], before: [Count]) -> Row {
  require 0 < first < costs.size, before.size == costs.size
  claim every stretch in result { stretch.holds(first, costs, before) }

  var row = [Stretch {}; lengths]
  for level in 0..in_row(first) {
    last = min(first + (shortest << level), costs.size) - 1
    row[level] = Stretch(first, last, costs, before)
  }

  row
}

// Any slope would do. The stretch's own is the one that keeps the line closest to its costs.
inline fn Stretch.new(first: Int, last: Int, costs: [Int], before: [Count]) -> Stretch {
  require 0 <= first <= last < costs.size, before.size == costs.size
  claim result.holds(first, costs, before)

  slope = (costs[first] - costs[last]) / max(before[last] - before[first], 1)
  var height = Int.max_value()
  for end in first..=last { height = min(height, slope * before[end] + costs[end]) }
  Stretch { last, slope, height }
}

// No end costs less than this, if each key before it costs `rate`, and there are from `fewest` to
// `most` of those.
pub inline fn Stretch.least_at(self, rate: Int, fewest: Count, most: Count) -> Int {
  claim every count in fewest..=most { result <= rate * count + @height - @slope * count }

  @height + (rate - @slope) * if rate < @slope { most } else { fewest }
}
