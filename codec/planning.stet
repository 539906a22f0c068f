// Searches for the cheapest merging of neighboring ranges, by dynamic programming.

part proofs/planning

import ./cheapest { is_best_from, run_cost }
import ./cost { Prices, one_bit, one_byte }
import ./ranges { Count, Range, is_ascending, max_keys, total }
import ./stretches { Row, Stretch, lengths, shortest }

// For each start, the cost of the cheapest merging of ranges[start..], and where its first bin
// ends.
pub data Plan { costs: List<Int>, first_ends: List<Int> }

// For each n, no more than what some ranges could cost, if any number of the first ones could join
// an earlier bin for n bytes a key.
type Floor = [Int; 9]

// Among this many ranges, it's quicker to try each end than to look for some to skip.
const few = 64

pub simd fn plan(ranges: [Range], prices: Prices) -> Plan {
  proved require is_ascending(ranges), total(ranges) <= max_keys
  claim is_best_from(0, result.costs, result.first_ends, ranges, prices)

  var costs = List.filled(ranges.size + 1, 0), first_ends = List.filled(ranges.size, 0)
  var floors = List<Floor>.filled(ranges.size + 1, [0; 9])
  var rows = List<Row>.filled(ranges.size / shortest + 1, [Stretch {}; lengths])
  before = counts_before(ranges)
  for start in reverse 0..ranges.size {
    // The later starts are solved, so the best first bin and what follows it are the best of all.
    invariant is_best_from(start, costs, first_ends, ranges, prices)

    // Their floors let the search for a first bin stop early, and their stretches let it skip.
    invariant every i in start..=ranges.size { is_floor(floors[i], i, costs, ranges) }
    invariant are_rows(rows, start, costs, before)

    (least, first_end) = best_first_bin(start, costs, floors, rows, before, ranges, prices)
    costs[start] = least
    first_ends[start] = first_end
    floors[start] = floor_before(floors[start + 1], start, costs, ranges)
    if ranges.size > few and start > 0 and start % shortest == 0 {
      rows[start / shortest] = stretches.row_at(start, costs, before)
    }
  }

  Plan { costs, first_ends }
}

inline fn counts_before(ranges: [Range]) -> List<Count> {
  claim are_counts_before(result, ranges)

  var before = List<Count>.filled(ranges.size + 1, 0)
  for i, range in ranges { before[i + 1] = before[i] + range.count }
  before
}

// Returns the least cost of ranges[start..], and where its first bin ends.
inline fn best_first_bin(
  start: Int,
  costs: [Int],
  floors: [Floor],
  rows: [Row],
  before: [Count],
  ranges: [Range],
  prices: Prices,
) -> (Int, Int) {
  require 0 <= start < ranges.size, costs.size == ranges.size + 1
  require floors.size == costs.size, before.size == costs.size
  proved require is_ascending(ranges), total(ranges) <= max_keys, are_counts_before(before, ranges)
  proved require every i in start + 1..=ranges.size { is_floor(floors[i], i, costs, ranges) }
  proved require are_rows(rows, start + 1, costs, before)

  claim start < result.1 <= ranges.size
  claim result.0 == run_cost(ranges, start, result.1, prices) + costs[result.1]
  claim every end in start + 1..=ranges.size {
    result.0 <= run_cost(ranges, start, end, prices) + costs[end]
  }

  low = ranges[start].low
  var least = Int.max_value(), first_end = 0, next = start + 1, last = min(start + 2, ranges.size)
  while next <= ranges.size {
    invariant start < next and (next > ranges.size or next <= last <= ranges.size)

    // Each end so far was either tried, or skipped since it couldn't be the best.
    invariant is_best_before(next, start, least, first_end, costs, ranges, prices)

    for end in next..last + 1 {
      invariant is_best_before(end, start, least, first_end, costs, ranges, prices)

      // A tie goes to the wider bin.
      cost = prices.bin_cost(ranges[end - 1].high - low, before[end] - before[start]) + costs[end]
      if cost <= least { (least, first_end) = (cost, end) }
    }

    next =
      next_to_try(start, last + 1, least, proof_only(costs), floors, rows, before, ranges, prices)
    last = ranges.size
    if ranges.size > few { last = min((next + 1).round_up(shortest) - 1, last) }
  }

  (least, first_end)
}

// Skips the ends from `first` on, for as long as they're sure to cost more than `least`.
inline fn next_to_try(
  start: Int,
  first: Int,
  least: Int,
  costs: ProofOnly<List<Int>>,
  floors: [Floor],
  rows: [Row],
  before: [Count],
  ranges: [Range],
  prices: Prices,
) -> Int {
  require 0 <= start < first, start < ranges.size
  require floors.size == ranges.size + 1, before.size == floors.size
  proved require is_ascending(ranges), total(ranges) <= max_keys, are_counts_before(before, ranges)
  proved require every i in start + 1..=ranges.size { is_floor(floors[i], i, costs, ranges) }
  proved require first <= ranges.size + 1, are_rows(rows, start + 1, costs, before)

  claim first <= result <= ranges.size + 1
  claim every end in first..result { least <= run_cost(ranges, start, end, prices) + costs[end] }

  var next = first
  while next <= ranges.size {
    // None of the ends that were skipped is cheaper.
    invariant every end in first..next {
      least <= run_cost(ranges, start, end, prices) + costs[end]
    }

    // A bin only gets wider, so once it has crossed a large gap, no later end can be the best.
    bytes = (ranges[next - 1].high - ranges[start].low).bit_width() / 8
    if prices.least_cost(bytes, before[next] - before[start]) + floors[next][bytes] > least {
      prove every end in next..=ranges.size {
        least <= run_cost(ranges, start, end, prices) + costs[end]
      } by {
        wider_costs_more(ranges, start, next, end, bytes, prices)
      }

      return ranges.size + 1
    }

    row = rows[next / shortest][..stretches.in_row(next)]
    skipped = row.last_where(stretch => {
      stretch.last >= next and least_in(stretch, start, next, costs, before, ranges, prices) > least
    }) else break

    next = skipped.last + 1
  }

  next
}

// Returns no more than ranges[start..] cost, if their first bin ends in the stretch, from `first`
// on.
inline fn least_in(
  stretch: Stretch,
  start: Int,
  first: Int,
  costs: ProofOnly<List<Int>>,
  before: [Count],
  ranges: [Range],
  prices: Prices,
) -> Int {
  proved require is_ascending(ranges), total(ranges) <= max_keys, are_counts_before(before, ranges)
  proved require 0 <= start < first <= stretch.last, stretch.holds(first, costs, before)

  claim every end in first..=stretch.last {
    result <= run_cost(ranges, start, end, prices) + costs[end]
  } by {
    keys_cost_no_less(ranges, before, start, first, end, stretch.last, prices)
  }

  // No such bin is narrower than the first, or has more keys than the last.
  (earlier, most) = (before[start], before[stretch.last])
  rate = prices.key_cost(ranges[first - 1].high - ranges[start].low, most - earlier)
  Int(prices.entry_bits) * one_bit + stretch.least_at(rate, before[first], most) - rate * earlier
}

inline fn floor_before(next: Floor, start: Int, costs: [Int], ranges: [Range]) -> Floor {
  require 0 <= start < ranges.size, costs.size == ranges.size + 1
  proved require is_floor(next, start + 1, costs, ranges)
  claim is_floor(result, start, costs, ranges)

  var floor = [0; 9]
  for bytes in 0..9 {
    floor[bytes] = min(costs[start], ranges[start].count * bytes * one_byte + next[bytes])
  }

  floor
}
