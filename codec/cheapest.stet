// Defines what the cheapest merging is, for the claims. Nothing here runs.

import ./cost { Prices }
import ./ranges { Range, total }

pub spec fn is_cheapest_merging(bins: [Range], ranges: [Range], prices: Prices) -> Bool {
  is_merging(bins, ranges, ranges.size) and every other: List<Range> {
    if is_merging(other, ranges, ranges.size) { estimate(bins, prices) <= estimate(other, prices) }
  }
}

// Whether each bin is a run of neighboring ranges, and together they use ranges[..end] once each.
pub spec fn is_merging(bins: [Range], ranges: [Range], end: Int) -> Bool {
  if bins.size == 0 { return end == 0 }
  end <= ranges.size and any start in 0..end {
    joins(bins[bins.size - 1], ranges, start, end)
      and is_merging(bins[..bins.size - 1], ranges, start)
  }
}

pub spec fn joins(bin: Range, ranges: [Range], start: Int, end: Int) -> Bool {
  0 <= start < end <= ranges.size
    and bin.low == ranges[start].low
    and bin.high == ranges[end - 1].high
    and bin.count == total(ranges[start..end])
}

pub spec fn estimate(bins: [Range], prices: Prices) -> Int {
  bins.sum(bin => prices.estimate(bin.high - bin.low, bin.count))
}

// The estimate for one bin that joins ranges[start..end].
pub spec fn run_cost(ranges: [Range], start: Int, end: Int, prices: Prices) -> Int {
  if not (0 <= start < end <= ranges.size) { return 0 }
  prices.estimate(Int(ranges[end - 1].high) - ranges[start].low, total(ranges[start..end]))
}

// At each start from `first` on, the planned first bin has the planned cost, and no other has less.
pub spec fn is_best_from(
  first: Int,
  costs: [Int],
  first_ends: [Int],
  ranges: [Range],
  prices: Prices,
) -> Bool {
  first >= 0
    and costs.size == ranges.size + 1
    and first_ends.size == ranges.size
    and costs[ranges.size] == 0
    and every start in first..ranges.size {
      start < first_ends[start] <= ranges.size
        and costs[start]
          == run_cost(ranges, start, first_ends[start], prices) + costs[first_ends[start]]
        and every end in start + 1..=ranges.size {
          costs[start] <= run_cost(ranges, start, end, prices) + costs[end]
        }
    }
}
