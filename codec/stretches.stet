// Bounds what a stretch of neighboring ends could cost, so that merging can pass over them all.
//
// An end is a place between two ranges. `before` has how many keys are before each, and `costs` the
// least cost of those after it.

import ./ranges { Count }

// At each end up to `last`, the cost is no less than `height - slope * before[end]`.
pub data Stretch { last: Int = 0, slope: Int = 0, height: Int = 0 }

// A row has the stretches that start at one end. Each is twice as long as the last, and starts at a
// multiple of its length. Any others have no ends.
const shortest = 8
const lengths = 9
pub type Row = [Stretch; lengths]

// Among this many ranges, it's quicker to try each end than to look for some to skip.
const few = 64

// There's a row at each multiple of `shortest`, or none at all if the ranges are few.
pub inline fn empty_rows(range_count: Size) -> List<Row> {
  claim shortest * (result.size - 1) <= range_count
  claim every row in result {
    every stretch in row { stretch.last == 0 }
  }

  List<Row>.filled(
    if range_count > few { range_count / shortest + 1 } else { 0 },
    [Stretch {}; lengths],
  )
}

// Fills in the row that starts at this end, if there is one. The costs from there on have to be
// known.
pub inline fn fill_row(edit rows: [Row], first: Size, costs: [Int], before: [Count]) {
  require first < costs.size, before.size == costs.size
  proved require are_rows(rows, first + 1, costs, before)
  claim are_rows(rows, first, costs, before)

  if first > 0 and first % shortest == 0 and first / shortest < rows.size {
    rows[first / shortest] = row_at(first, costs, before)
  }
}

// Returns the first end after this one at which a row starts.
pub inline fn next_row(rows: [Row], end: Size) -> Int? {
  index = end / shortest + 1
  if index < rows.size { index * shortest } else { none }
}

// Returns the stretches of the row that this end is in, shortest first.
pub inline fn around(rows: [Row], end: Size) -> [Stretch] {
  if end / shortest < rows.size { rows[end / shortest][..in_row(end)] } else { [] }
}

// How many stretches this end's row can have.
inline fn in_row(end: Size) -> Int { min((end / shortest).trailing_zeros() + 1, lengths) }

pub spec fn Stretch.holds(self, first: Int, costs: [Int], before: [Count]) -> Bool {
  first >= 0
    and @last < costs.size == before.size
    and every end in first..=@last { @height - @slope * before[end] <= costs[end] }
}

// Whether each row starts at an end, and each stretch holds and has no end before `solved`.
pub spec fn are_rows(rows: [Row], solved: Int, costs: [Int], before: [Count]) -> Bool {
  shortest * (rows.size - 1) < costs.size and every i, row in rows {
    every stretch in row {
      stretch.last == 0 or solved <= shortest * i and stretch.holds(shortest * i, costs, before)
    }
  }
}

inline fn row_at(first: Int, costs: [Int], before: [Count]) -> Row {
  require 0 < first < costs.size, before.size == costs.size
  claim every stretch in result { stretch.holds(first, costs, before) }

  var row = [Stretch {}; lengths]
  for level in 0..in_row(first) {
    last = min(first + (shortest << level), costs.size) - 1
    row[level] = Stretch(first, last, costs, before)
  }

  row
}

// Any slope would do. The stretch's own is the one that keeps the line closest to its costs.
inline fn Stretch.new(first: Int, last: Int, costs: [Int], before: [Count]) -> Stretch {
  require 0 <= first <= last < costs.size, before.size == costs.size
  claim result.holds(first, costs, before)

  slope = (costs[first] - costs[last]) / max(before[last] - before[first], 1)
  var height = Int.max_value()
  for end in first..=last { height = min(height, slope * before[end] + costs[end]) }
  Stretch { last, slope, height }
}

// No end costs less than this, if each key before it costs `rate`, and there are from `fewest` to
// `most` of those.
pub inline fn Stretch.least_at(self, rate: Int, fewest: Count, most: Count) -> Int {
  claim every count in fewest..=most { result <= rate * count + @height - @slope * count }

  @height + (rate - @slope) * if rate < @slope { most } else { fewest }
}
