// Merges neighboring ranges into the cheapest set of bins, by dynamic programming.

import ./cost { Prices, one_byte }
import ./ranges { Partition, Range, add_up, are_counted, is_ascending, max_keys, total }

// Returns the partition whose ranges are the cheapest bins.
pub fn merge(start: Partition, prices: Prices) -> Partition {
  proved require is_ascending(start.ranges), total(start.ranges) <= max_keys

  claim is_cheapest_merging(result.ranges, start.ranges, prices)
  claim is_ascending(result.ranges) and result.labels.size == start.labels.size

  // Each key's bin covers the range that the key was in.
  claim every i, label in start.labels {
    if label < start.ranges.size {
      result.covers(i, start.ranges[label].low, start.ranges[label].high)
    }
  }

  Partition { ranges: bins, labels: bin_of_range } = cheapest_bins(start.ranges, prices)
  Partition { ranges: bins, labels: start.labels.map(label => bin_of_range[label]) }
}

pub spec fn is_cheapest_merging(bins: [Range], ranges: [Range], prices: Prices) -> Bool {
  is_merging(bins, ranges, ranges.size) and every other: List<Range> {
    if is_merging(other, ranges, ranges.size) { estimate(bins, prices) <= estimate(other, prices) }
  }
}

// Whether each bin is a run of neighboring ranges, and together they use ranges[..end] once each.
pub spec fn is_merging(bins: [Range], ranges: [Range], end: Int) -> Bool {
  if bins.size == 0 { return end == 0 }
  end <= ranges.size and any start in 0..end {
    joins(bins[bins.size - 1], ranges, start, end)
      and is_merging(bins[..bins.size - 1], ranges, start)
  }
}

spec fn joins(bin: Range, ranges: [Range], start: Int, end: Int) -> Bool {
  0 <= start < end <= ranges.size
    and bin.low == ranges[start].low
    and bin.high == ranges[end - 1].high
    and bin.count == total(ranges[start..end])
}

pub spec fn estimate(bins: [Range], prices: Prices) -> Int {
  bins.sum(bin => prices.estimate(bin.high - bin.low, bin.count))
}

// Returns the bins, with a label for each of the ranges.
fn cheapest_bins(ranges: [Range], prices: Prices) -> Partition {
  proved require is_ascending(ranges), total(ranges) <= max_keys

  claim is_cheapest_merging(result.ranges, ranges, prices)
  claim is_ascending(result.ranges) and result.labels.size == ranges.size
  claim every i, range in ranges { result.covers(i, range.low, range.high) }

  best = plan(ranges, prices)
  prove every other: List<Range> {
    if is_merging(other, ranges, ranges.size) { best.costs[0] <= estimate(other, prices) }
  } by {
    none_is_cheaper(other, ranges, ranges.size, best, prices)
  }

  var bins = List<Range>(), labels = List<u16>(), start = 0
  while start < ranges.size {
    invariant 0 <= start <= ranges.size and is_merging(bins, ranges, start)
    invariant estimate(bins, prices) + best.costs[start] == best.costs[0]
    invariant is_ascending(bins) and labels.size == start

    decreases ranges.size - start

    end = best.first_ends[start]
    count = ranges[start..end].sum(range => range.count)
    bin = Range { low: ranges[start].low, high: ranges[end - 1].high, count }
    labels.grow_to(end, u16(bins.size))
    bins.push(bin)
    start = end
  }

  Partition { ranges: bins, labels }
}

// For each start, the cost of the cheapest merging of ranges[start..], and where its first bin
// ends.
data Plan { costs: List<Int>, first_ends: List<Int> }

// For each n, no more than what some ranges could cost, if any number of the first ones could join
// an earlier bin for n bytes a key.
type Floor = [Int; 9]

simd fn plan(ranges: [Range], prices: Prices) -> Plan {
  proved require is_ascending(ranges), total(ranges) <= max_keys
  claim is_best_from(0, result.costs, result.first_ends, ranges, prices)

  var costs = List.filled(ranges.size + 1, 0), first_ends = List.filled(ranges.size, 0)
  var floors = List<Floor>.filled(ranges.size + 1, [0; 9])
  for start in reverse 0..ranges.size {
    // The later starts are solved, so the best first bin and what follows it are the best of all.
    invariant is_best_from(start, costs, first_ends, ranges, prices)

    // Their floors are what let the search for a first bin stop early.
    invariant every i in start..=ranges.size { is_floor(floors[i], i, costs, ranges) }

    (least, first_end) = best_first_bin(start, costs, floors, ranges, prices)
    costs[start] = least
    first_ends[start] = first_end
    floors[start] = floor_before(floors[start + 1], start, costs, ranges)
  }

  Plan { costs, first_ends }
}

// Returns the least cost of ranges[start..], and where its first bin ends.
inline fn best_first_bin(
  start: Int,
  costs: [Int],
  floors: [Floor],
  ranges: [Range],
  prices: Prices,
) -> (Int, Int) {
  require 0 <= start < ranges.size, costs.size == ranges.size + 1, floors.size == costs.size
  proved require is_ascending(ranges), total(ranges) <= max_keys
  proved require every i in start + 1..=ranges.size { is_floor(floors[i], i, costs, ranges) }

  claim start < result.1 <= ranges.size
  claim result.0 == run_cost(ranges, start, result.1, prices) + costs[result.1]
  claim every end in start + 1..=ranges.size {
    result.0 <= run_cost(ranges, start, end, prices) + costs[end]
  }

  low = ranges[start].low
  var count = 0, least = Int.max_value(), first_end = 0
  for last in start..ranges.size {
    invariant count == total(ranges[start..last])
    invariant last > start or least == Int.max_value()
    invariant if last > start {
      start < first_end <= last
        and least == run_cost(ranges, start, first_end, prices) + costs[first_end]
    }

    invariant every end in start + 1..=last {
      least <= run_cost(ranges, start, end, prices) + costs[end]
    }

    count += ranges[last].count
    span = ranges[last].high - low

    // A tie goes to the wider bin.
    cost = prices.bin_cost(span, count) + costs[last + 1]
    if cost <= least { (least, first_end) = (cost, last + 1) }

    // A bin only gets wider, so once it has crossed a large gap, no later end can be the best.
    // That's only tested now and then, since it's seldom so in a smooth spread.
    if (last - start) & 7 == 1 {
      bytes = span.bit_width() / 8
      if prices.least_cost(bytes, count) + floors[last + 1][bytes] > least {
        prove every end in last + 1..=ranges.size {
          least <= run_cost(ranges, start, end, prices) + costs[end]
        } by {
          wider_costs_more(ranges, start, last + 1, end, bytes, prices)
        }

        break
      }
    }
  }

  (least, first_end)
}

inline fn floor_before(next: Floor, start: Int, costs: [Int], ranges: [Range]) -> Floor {
  require 0 <= start < ranges.size, costs.size == ranges.size + 1
  proved require is_floor(next, start + 1, costs, ranges)
  claim is_floor(result, start, costs, ranges)

  var floor = [0; 9]
  for bytes in 0..9 {
    floor[bytes] = min(costs[start], ranges[start].count * bytes * one_byte + next[bytes])
  }

  floor
}

spec fn joining_cost(ranges: [Range], start: Int, end: Int, bytes: Int) -> Int {
  if not (0 <= start <= end <= ranges.size) { return 0 }
  total(ranges[start..end]) * bytes * one_byte
}

spec fn is_floor(floor: Floor, start: Int, costs: [Int], ranges: [Range]) -> Bool {
  start >= 0 and costs.size == ranges.size + 1 and every bytes in 0..9 {
    every end in start..=ranges.size {
      floor[bytes] <= joining_cost(ranges, start, end, bytes) + costs[end]
    }
  }
}

// If a bin needs this many bytes a key by `middle`, it does at any later end.
proof fn wider_costs_more(
  ranges: [Range],
  start: Int,
  middle: Int,
  end: Int,
  bytes: Int,
  prices: Prices,
) {
  require is_ascending(ranges), total(ranges) <= max_keys, 0 <= start < middle <= end <= ranges.size
  require 0 <= 8 * bytes <= u64(ranges[middle - 1].high - ranges[start].low).bit_width()

  claim run_cost(ranges, start, end, prices)
    >= prices.least_cost(bytes, total(ranges[start..middle]))
      + joining_cost(ranges, middle, end, bytes)
}

// The estimate for one bin that joins ranges[start..end].
spec fn run_cost(ranges: [Range], start: Int, end: Int, prices: Prices) -> Int {
  if not (0 <= start < end <= ranges.size) { return 0 }
  prices.estimate(Int(ranges[end - 1].high) - ranges[start].low, total(ranges[start..end]))
}

// At each start from `first` on, the planned first bin has the planned cost, and no other has less.
spec fn is_best_from(
  first: Int,
  costs: [Int],
  first_ends: [Int],
  ranges: [Range],
  prices: Prices,
) -> Bool {
  first >= 0
    and costs.size == ranges.size + 1
    and first_ends.size == ranges.size
    and costs[ranges.size] == 0
    and every start in first..ranges.size {
      start < first_ends[start] <= ranges.size
        and costs[start]
          == run_cost(ranges, start, first_ends[start], prices) + costs[first_ends[start]]
        and every end in start + 1..=ranges.size {
          costs[start] <= run_cost(ranges, start, end, prices) + costs[end]
        }
    }
}

// Any merging of the first ranges, followed by the plan for the rest, costs at least the whole
// plan.
proof fn none_is_cheaper(bins: [Range], ranges: [Range], end: Int, best: Plan, prices: Prices) {
  require is_best_from(0, best.costs, best.first_ends, ranges, prices)
  claim if is_merging(bins, ranges, end) {
    0 <= end <= ranges.size and best.costs[0] <= estimate(bins, prices) + best.costs[end]
  }

  decreases bins.size

  if bins.size > 0 {
    earlier = bins[..bins.size - 1]
    prove every start in 0..end {
      if joins(bins[bins.size - 1], ranges, start, end) and is_merging(earlier, ranges, start) {
        best.costs[0] <= estimate(bins, prices) + best.costs[end]
      }
    } by {
      none_is_cheaper(earlier, ranges, start, best, prices)
    }
  }
}

// Each bin counts just the keys that are in it, if the ranges did.
pub proof fn counts_are_kept(bins: [Range], ranges: [Range], end: Int, keys: [u64]) {
  require add_up(ranges, keys)
  claim if is_merging(bins, ranges, end) { are_counted(bins, keys) }
  decreases bins.size

  if bins.size > 0 {
    spec earlier = bins[..bins.size - 1]
    spec bin = bins[bins.size - 1]
    prove keys.count(key => key <= bin.high)
      == keys.count(key => key < bin.low) + keys.count(key => bin.has(key))
    prove every start in 0..end {
      if joins(bin, ranges, start, end) and is_merging(earlier, ranges, start) {
        are_counted(bins, keys)
      }
    } by {
      counts_are_kept(earlier, ranges, start, keys)
    }
  }
}
