// What the search knows as it goes, and why the ends that it skips can't be the best.

part of planning

// Whether no end before `next` gives less than `least`, which is what `first_end` gives.
spec fn is_best_before(
  next: Int,
  start: Int,
  least: Int,
  first_end: Int,
  costs: [Int],
  ranges: [Range],
  prices: Prices,
) -> Bool {
  if next == start + 1 { return least == Int.max_value() }
  0 <= start < first_end < next <= costs.size
    and least == run_cost(ranges, start, first_end, prices) + costs[first_end]
    and every end in start + 1..next { least <= run_cost(ranges, start, end, prices) + costs[end] }
}

// A bin that ends from `first` to `last` pays for at least the first's span and the last's count.
proof fn keys_cost_no_less(
  ranges: [Range],
  before: [Count],
  start: Int,
  first: Int,
  end: Int,
  last: Int,
  prices: Prices,
) {
  require is_ascending(ranges), total(ranges) <= max_keys, are_counts_before(before, ranges)
  require 0 <= start < first <= end <= last <= ranges.size

  spec span = u64(ranges[first - 1].high - ranges[start].low)
  claim before[start] <= before[first] <= before[end] <= before[last]
  claim run_cost(ranges, start, end, prices)
    >= prices.entry_bits * one_bit
      + (before[end] - before[start]) * prices.key_cost(span, before[last] - before[start])

  cost.log2_never_falls(before[end] - before[start], before[last] - before[start])
}

spec fn are_counts_before(before: [Count], ranges: [Range]) -> Bool {
  before.size == ranges.size + 1 and every i in 0..=ranges.size { before[i] == total(ranges[..i]) }
}

// Whether each stretch holds, and has no end before `solved`.
spec fn are_rows(rows: [Row], solved: Int, costs: [Int], before: [Count]) -> Bool {
  every i, row in rows {
    every stretch in row {
      stretch.last == 0 or solved <= shortest * i and stretch.holds(shortest * i, costs, before)
    }
  }
}

spec fn joining_cost(ranges: [Range], start: Int, end: Int, bytes: Int) -> Int {
  if not (0 <= start <= end <= ranges.size) { return 0 }
  total(ranges[start..end]) * bytes * one_byte
}

spec fn is_floor(floor: Floor, start: Int, costs: [Int], ranges: [Range]) -> Bool {
  start >= 0 and costs.size == ranges.size + 1 and every bytes in 0..9 {
    every end in start..=ranges.size {
      floor[bytes] <= joining_cost(ranges, start, end, bytes) + costs[end]
    }
  }
}

// If a bin needs this many bytes a key by `middle`, it does at any later end.
proof fn wider_costs_more(
  ranges: [Range],
  start: Int,
  middle: Int,
  end: Int,
  bytes: Int,
  prices: Prices,
) {
  require is_ascending(ranges), total(ranges) <= max_keys, 0 <= start < middle <= end <= ranges.size
  require 0 <= 8 * bytes <= u64(ranges[middle - 1].high - ranges[start].low).bit_width()

  claim run_cost(ranges, start, end, prices)
    >= prices.least_cost(bytes, total(ranges[start..middle]))
      + joining_cost(ranges, middle, end, bytes)
}
