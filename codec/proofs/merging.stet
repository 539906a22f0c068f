// Lemmas about mergings.

part of merging

// Any merging of the first ranges, followed by the plan for the rest, costs at least the whole
// plan.
proof fn none_is_cheaper(bins: [Range], ranges: [Range], end: Int, best: Plan, prices: Prices) {
  require is_best_from(0, best.costs, best.first_ends, ranges, prices)
  claim if is_merging(bins, ranges, end) {
    0 <= end <= ranges.size and best.costs[0] <= estimate(bins, prices) + best.costs[end]
  }

  decreases bins.size

  if bins.size > 0 {
    earlier = bins[..bins.size - 1]
    prove every start in 0..end {
      if joins(bins[bins.size - 1], ranges, start, end) and is_merging(earlier, ranges, start) {
        best.costs[0] <= estimate(bins, prices) + best.costs[end]
      }
    } by {
      none_is_cheaper(earlier, ranges, start, best, prices)
    }
  }
}

// Each bin counts just the keys that are in it, if the ranges did.
pub proof fn counts_are_kept(bins: [Range], ranges: [Range], end: Int, keys: [u64]) {
  require add_up(ranges, keys)
  claim if is_merging(bins, ranges, end) { are_counted(bins, keys) }
  decreases bins.size

  if bins.size > 0 {
    spec earlier = bins[..bins.size - 1]
    spec bin = bins[bins.size - 1]
    prove keys.count(key => key <= bin.high)
      == keys.count(key => key < bin.low) + keys.count(key => bin.has(key))
    prove every start in 0..end {
      if joins(bin, ranges, start, end) and is_merging(earlier, ranges, start) {
        are_counted(bins, keys)
      }
    } by {
      counts_are_kept(earlier, ranges, start, keys)
    }
  }
}
