// Merges neighboring ranges into the cheapest set of bins, by dynamic programming.

import ./cost { Prices, one_bit, one_byte }
import ./ranges { Count, Partition, Range, add_up, are_counted, is_ascending, max_keys, total }
import ./stretches { Row, Stretch, lengths, shortest }

// Returns the partition whose ranges are the cheapest bins.
pub fn merge(start: Partition, prices: Prices) -> Partition {
  proved require is_ascending(start.ranges), total(start.ranges) <= max_keys

  claim is_cheapest_merging(result.ranges, start.ranges, prices)
  claim is_ascending(result.ranges) and result.labels.size == start.labels.size

  // Each key's bin covers the range that the key was in.
  claim every i, label in start.labels {
    if label < start.ranges.size {
      result.covers(i, start.ranges[label].low, start.ranges[label].high)
    }
  }

  Partition { ranges: bins, labels: bin_of_range } = cheapest_bins(start.ranges, prices)
  Partition { ranges: bins, labels: start.labels.map(label => bin_of_range[label]) }
}

pub spec fn is_cheapest_merging(bins: [Range], ranges: [Range], prices: Prices) -> Bool {
  is_merging(bins, ranges, ranges.size) and every other: List<Range> {
    if is_merging(other, ranges, ranges.size) { estimate(bins, prices) <= estimate(other, prices) }
  }
}

// Whether each bin is a run of neighboring ranges, and together they use ranges[..end] once each.
pub spec fn is_merging(bins: [Range], ranges: [Range], end: Int) -> Bool {
  if bins.size == 0 { return end == 0 }
  end <= ranges.size and any start in 0..end {
    joins(bins[bins.size - 1], ranges, start, end)
      and is_merging(bins[..bins.size - 1], ranges, start)
  }
}

spec fn joins(bin: Range, ranges: [Range], start: Int, end: Int) -> Bool {
  0 <= start < end <= ranges.size
    and bin.low == ranges[start].low
    and bin.high == ranges[end - 1].high
    and bin.count == total(ranges[start..end])
}

pub spec fn estimate(bins: [Range], prices: Prices) -> Int {
  bins.sum(bin => prices.estimate(bin.high - bin.low, bin.count))
}

// Returns the bins, with a label for each of the ranges.
fn cheapest_bins(ranges: [Range], prices: Prices) -> Partition {
  proved require is_ascending(ranges), total(ranges) <= max_keys

  claim is_cheapest_merging(result.ranges, ranges, prices)
  claim is_ascending(result.ranges) and result.labels.size == ranges.size
  claim every i, range in ranges { result.covers(i, range.low, range.high) }

  best = plan(ranges, prices)
  prove every other: List<Range> {
    if is_merging(other, ranges, ranges.size) { best.costs[0] <= estimate(other, prices) }
  } by {
    none_is_cheaper(other, ranges, ranges.size, best, prices)
  }

  var bins = List<Range>(), labels = List<u16>(), start = 0
  while start < ranges.size {
    invariant 0 <= start <= ranges.size and is_merging(bins, ranges, start)
    invariant estimate(bins, prices) + best.costs[start] == best.costs[0]
    invariant is_ascending(bins) and labels.size == start

    decreases ranges.size - start

    end = best.first_ends[start]
    count = ranges[start..end].sum(range => range.count)
    bin = Range { low: ranges[start].low, high: ranges[end - 1].high, count }
    labels.grow_to(end, u16(bins.size))
    bins.push(bin)
    start = end
  }

  Partition { ranges: bins, labels }
}

// For each start, the cost of the cheapest merging of ranges[start..], and where its first bin
// ends.
data Plan { costs: List<Int>, first_ends: List<Int> }

// For each n, no more than what some ranges could cost, if any number of the first ones could join
// an earlier bin for n bytes a key.
type Floor = [Int; 9]

// Among this many ranges, it's quicker to try each end than to look for some to skip.
const few = 64

simd fn plan(ranges: [Range], prices: Prices) -> Plan {
  proved require is_ascending(ranges), total(ranges) <= max_keys
  claim is_best_from(0, result.costs, result.first_ends, ranges, prices)

  var costs = List.filled(ranges.size + 1, 0), first_ends = List.filled(ranges.size, 0)
  var floors = List<Floor>.filled(ranges.size + 1, [0; 9])
  var rows = List<Row>.filled(ranges.size / shortest + 1, [Stretch {}; lengths])
  before = counts_before(ranges)
  for start in reverse 0..ranges.size {
    // The later starts are solved, so the best first bin and what follows it are the best of all.
    invariant is_best_from(start, costs, first_ends, ranges, prices)

    // Their floors let the search for a first bin stop early, and their stretches let it skip.
    invariant every i in start..=ranges.size { is_floor(floors[i], i, costs, ranges) }
    invariant are_rows(rows, start, costs, before)

    (least, first_end) = best_first_bin(start, costs, floors, rows, before, ranges, prices)
    costs[start] = least
    first_ends[start] = first_end
    floors[start] = floor_before(floors[start + 1], start, costs, ranges)
    if ranges.size > few and start > 0 and start % shortest == 0 {
      rows[start / shortest] = stretches.row_at(start, costs, before)
    }
  }

  Plan { costs, first_ends }
}

inline fn counts_before(ranges: [Range]) -> List<Count> {
  claim are_counts_before(result, ranges)

  var before = List<Count>.filled(ranges.size + 1, 0)
  for i, range in ranges { before[i + 1] = before[i] + range.count }
  before
}

// Returns the least cost of ranges[start..], and where its first bin ends.
inline fn best_first_bin(
  start: Int,
  costs: [Int],
  floors: [Floor],
  rows: [Row],
  before: [Count],
  ranges: [Range],
  prices: Prices,
) -> (Int, Int) {
  require 0 <= start < ranges.size, costs.size == ranges.size + 1
  require floors.size == costs.size, before.size == costs.size
  proved require is_ascending(ranges), total(ranges) <= max_keys, are_counts_before(before, ranges)
  proved require every i in start + 1..=ranges.size { is_floor(floors[i], i, costs, ranges) }
  proved require are_rows(rows, start + 1, costs, before)

  claim start < result.1 <= ranges.size
  claim result.0 == run_cost(ranges, start, result.1, prices) + costs[result.1]
  claim every end in start + 1..=ranges.size {
    result.0 <= run_cost(ranges, start, end, prices) + costs[end]
  }

  low = ranges[start].low
  var least = Int.max_value(), first_end = 0, next = start + 1, last = min(start + 2, ranges.size)
  while next <= ranges.size {
    invariant start < next and (next > ranges.size or next <= last <= ranges.size)

    // Each end so far was either tried, or skipped since it couldn't be the best.
    invariant is_best_before(next, start, least, first_end, costs, ranges, prices)

    for end in next..last + 1 {
      invariant is_best_before(end, start, least, first_end, costs, ranges, prices)

      // A tie goes to the wider bin.
      cost = prices.bin_cost(ranges[end - 1].high - low, before[end] - before[start]) + costs[end]
      if cost <= least { (least, first_end) = (cost, end) }
    }

    next =
      next_to_try(start, last + 1, least, proof_only(costs), floors, rows, before, ranges, prices)
    last = ranges.size
    if ranges.size > few { last = min((next + 1).round_up(shortest) - 1, last) }
  }

  (least, first_end)
}

// Skips the ends from `first` on, for as long as they're sure to cost more than `least`.
inline fn next_to_try(
  start: Int,
  first: Int,
  least: Int,
  costs: ProofOnly<List<Int>>,
  floors: [Floor],
  rows: [Row],
  before: [Count],
  ranges: [Range],
  prices: Prices,
) -> Int {
  require 0 <= start < first, start < ranges.size
  require floors.size == ranges.size + 1, before.size == floors.size
  proved require is_ascending(ranges), total(ranges) <= max_keys, are_counts_before(before, ranges)
  proved require every i in start + 1..=ranges.size { is_floor(floors[i], i, costs, ranges) }
  proved require first <= ranges.size + 1, are_rows(rows, start + 1, costs, before)

  claim first <= result <= ranges.size + 1
  claim every end in first..result { least <= run_cost(ranges, start, end, prices) + costs[end] }

  var next = first
  while next <= ranges.size {
    // None of the ends that were skipped is cheaper.
    invariant every end in first..next {
      least <= run_cost(ranges, start, end, prices) + costs[end]
    }

    // A bin only gets wider, so once it has crossed a large gap, no later end can be the best.
    bytes = (ranges[next - 1].high - ranges[start].low).bit_width() / 8
    if prices.least_cost(bytes, before[next] - before[start]) + floors[next][bytes] > least {
      prove every end in next..=ranges.size {
        least <= run_cost(ranges, start, end, prices) + costs[end]
      } by {
        wider_costs_more(ranges, start, next, end, bytes, prices)
      }

      return ranges.size + 1
    }

    row = rows[next / shortest][..stretches.in_row(next)]
    skipped = row.last_where(stretch => {
      stretch.last >= next and least_in(stretch, start, next, costs, before, ranges, prices) > least
    }) else break

    next = skipped.last + 1
  }

  next
}

// Returns no more than ranges[start..] cost, if their first bin ends in the stretch, from `first`
// on.
inline fn least_in(
  stretch: Stretch,
  start: Int,
  first: Int,
  costs: ProofOnly<List<Int>>,
  before: [Count],
  ranges: [Range],
  prices: Prices,
) -> Int {
  proved require is_ascending(ranges), total(ranges) <= max_keys, are_counts_before(before, ranges)
  proved require 0 <= start < first <= stretch.last, stretch.holds(first, costs, before)

  claim every end in first..=stretch.last {
    result <= run_cost(ranges, start, end, prices) + costs[end]
  } by {
    keys_cost_no_less(ranges, before, start, first, end, stretch.last, prices)
  }

  // No such bin is narrower than the first, or has more keys than the last.
  (earlier, most) = (before[start], before[stretch.last])
  rate = prices.key_cost(ranges[first - 1].high - ranges[start].low, most - earlier)
  Int(prices.entry_bits) * one_bit + stretch.least_at(rate, before[first], most) - rate * earlier
}

// Whether no end before `next` gives less than `least`, which is what `first_end` gives.
spec fn is_best_before(
  next: Int,
  start: Int,
  least: Int,
  first_end: Int,
  costs: [Int],
  ranges: [Range],
  prices: Prices,
) -> Bool {
  if next == start + 1 { return least == Int.max_value() }
  0 <= start < first_end < next <= costs.size
    and least == run_cost(ranges, start, first_end, prices) + costs[first_end]
    and every end in start + 1..next { least <= run_cost(ranges, start, end, prices) + costs[end] }
}

// A bin that ends from `first` to `last` pays for at least the first's span and the last's count.
proof fn keys_cost_no_less(
  ranges: [Range],
  before: [Count],
  start: Int,
  first: Int,
  end: Int,
  last: Int,
  prices: Prices,
) {
  require is_ascending(ranges), total(ranges) <= max_keys, are_counts_before(before, ranges)
  require 0 <= start < first <= end <= last <= ranges.size

  spec span = u64(ranges[first - 1].high - ranges[start].low)
  claim before[start] <= before[first] <= before[end] <= before[last]
  claim run_cost(ranges, start, end, prices)
    >= prices.entry_bits * one_bit
      + (before[end] - before[start]) * prices.key_cost(span, before[last] - before[start])

  cost.log2_never_falls(before[end] - before[start], before[last] - before[start])
}

spec fn are_counts_before(before: [Count], ranges: [Range]) -> Bool {
  before.size == ranges.size + 1 and every i in 0..=ranges.size { before[i] == total(ranges[..i]) }
}

// Whether each stretch holds, and has no end before `solved`.
spec fn are_rows(rows: [Row], solved: Int, costs: [Int], before: [Count]) -> Bool {
  every i, row in rows {
    every stretch in row {
      stretch.last == 0 or solved <= shortest * i and stretch.holds(shortest * i, costs, before)
    }
  }
}

inline fn floor_before(next: Floor, start: Int, costs: [Int], ranges: [Range]) -> Floor {
  require 0 <= start < ranges.size, costs.size == ranges.size + 1
  proved require is_floor(next, start + 1, costs, ranges)
  claim is_floor(result, start, costs, ranges)

  var floor = [0; 9]
  for bytes in 0..9 {
    floor[bytes] = min(costs[start], ranges[start].count * bytes * one_byte + next[bytes])
  }

  floor
}

spec fn joining_cost(ranges: [Range], start: Int, end: Int, bytes: Int) -> Int {
  if not (0 <= start <= end <= ranges.size) { return 0 }
  total(ranges[start..end]) * bytes * one_byte
}

spec fn is_floor(floor: Floor, start: Int, costs: [Int], ranges: [Range]) -> Bool {
  start >= 0 and costs.size == ranges.size + 1 and every bytes in 0..9 {
    every end in start..=ranges.size {
      floor[bytes] <= joining_cost(ranges, start, end, bytes) + costs[end]
    }
  }
}

// If a bin needs this many bytes a key by `middle`, it does at any later end.
proof fn wider_costs_more(
  ranges: [Range],
  start: Int,
  middle: Int,
  end: Int,
  bytes: Int,
  prices: Prices,
) {
  require is_ascending(ranges), total(ranges) <= max_keys, 0 <= start < middle <= end <= ranges.size
  require 0 <= 8 * bytes <= u64(ranges[middle - 1].high - ranges[start].low).bit_width()

  claim run_cost(ranges, start, end, prices)
    >= prices.least_cost(bytes, total(ranges[start..middle]))
      + joining_cost(ranges, middle, end, bytes)
}

// The estimate for one bin that joins ranges[start..end].
spec fn run_cost(ranges: [Range], start: Int, end: Int, prices: Prices) -> Int {
  if not (0 <= start < end <= ranges.size) { return 0 }
  prices.estimate(Int(ranges[end - 1].high) - ranges[start].low, total(ranges[start..end]))
}

// At each start from `first` on, the planned first bin has the planned cost, and no other has less.
spec fn is_best_from(
  first: Int,
  costs: [Int],
  first_ends: [Int],
  ranges: [Range],
  prices: Prices,
) -> Bool {
  first >= 0
    and costs.size == ranges.size + 1
    and first_ends.size == ranges.size
    and costs[ranges.size] == 0
    and every start in first..ranges.size {
      start < first_ends[start] <= ranges.size
        and costs[start]
          == run_cost(ranges, start, first_ends[start], prices) + costs[first_ends[start]]
        and every end in start + 1..=ranges.size {
          costs[start] <= run_cost(ranges, start, end, prices) + costs[end]
        }
    }
}

// Any merging of the first ranges, followed by the plan for the rest, costs at least the whole
// plan.
proof fn none_is_cheaper(bins: [Range], ranges: [Range], end: Int, best: Plan, prices: Prices) {
  require is_best_from(0, best.costs, best.first_ends, ranges, prices)
  claim if is_merging(bins, ranges, end) {
    0 <= end <= ranges.size and best.costs[0] <= estimate(bins, prices) + best.costs[end]
  }

  decreases bins.size

  if bins.size > 0 {
    earlier = bins[..bins.size - 1]
    prove every start in 0..end {
      if joins(bins[bins.size - 1], ranges, start, end) and is_merging(earlier, ranges, start) {
        best.costs[0] <= estimate(bins, prices) + best.costs[end]
      }
    } by {
      none_is_cheaper(earlier, ranges, start, best, prices)
    }
  }
}

// Each bin counts just the keys that are in it, if the ranges did.
pub proof fn counts_are_kept(bins: [Range], ranges: [Range], end: Int, keys: [u64]) {
  require add_up(ranges, keys)
  claim if is_merging(bins, ranges, end) { are_counted(bins, keys) }
  decreases bins.size

  if bins.size > 0 {
    spec earlier = bins[..bins.size - 1]
    spec bin = bins[bins.size - 1]
    prove keys.count(key => key <= bin.high)
      == keys.count(key => key < bin.low) + keys.count(key => bin.has(key))
    prove every start in 0..end {
      if joins(bin, ranges, start, end) and is_merging(earlier, ranges, start) {
        are_counted(bins, keys)
      }
    } by {
      counts_are_kept(earlier, ranges, start, keys)
    }
  }
}
