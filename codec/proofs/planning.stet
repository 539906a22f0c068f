// What the search knows as it goes, and why the ends that it skips can't be the best.

part of planning

// The cost of ranges[start..], if their first bin has this end.
spec fn Ends.cost(self, end: Int) -> Int {
  run_cost(@ranges, @start, end, @prices) + (@costs.get(end) else 0)
}

// Whether none of the ends from `first` until `next` costs less than `least`.
spec fn Ends.none_is_below(self, least: Int, first: Int, next: Int) -> Bool {
  every end in first..next { least <= @cost(end) }
}

// Whether no end before `next` gives less than `least`, which is what `best` gives.
spec fn Ends.is_best_before(self, next: Int, least: Int, best: Int) -> Bool {
  if next == @start + 1 { return least == Int.max_value() }
  @start < best < next <= @costs.size
    and least == @cost(best)
    and @none_is_below(least, @start + 1, next)
}

// A bin that ends from `first` to `last` pays for at least the first's span and the last's count.
proof fn keys_cost_no_less(
  ranges: [Range],
  before: [Count],
  start: Int,
  first: Int,
  end: Int,
  last: Int,
  prices: Prices,
) {
  require is_ascending(ranges), total(ranges) <= max_keys, are_counts_before(before, ranges)
  require 0 <= start < first <= end <= last <= ranges.size

  spec span = u64(ranges[first - 1].high - ranges[start].low)
  claim before[start] <= before[first] <= before[end] <= before[last]
  claim run_cost(ranges, start, end, prices)
    >= prices.entry_bits * one_bit
      + (before[end] - before[start]) * prices.key_cost(span, before[last] - before[start])

  cost.log2_never_falls(before[end] - before[start], before[last] - before[start])
}

spec fn are_counts_before(before: [Count], ranges: [Range]) -> Bool {
  before.size == ranges.size + 1 and every i in 0..=ranges.size { before[i] == total(ranges[..i]) }
}
