// Bounds what all of the ends from one on could cost, so that merging can stop early.
//
// An end is a place between two ranges, and `costs` has the least cost of the ranges after each.

import ./cheapest { run_cost }
import ./cost { Prices, one_bit, one_byte }
import ./ranges { Range, is_ascending, max_keys, total }

// For each n, no more than what some ranges could cost, if any number of the first ones could join
// an earlier bin for n bytes a key.
pub type Floor = [Int; 9]

pub inline fn floor_before(next: Floor, start: Int, costs: [Int], ranges: [Range]) -> Floor {
  require 0 <= start < ranges.size, costs.size == ranges.size + 1
  proved require is_floor(next, start + 1, costs, ranges)
  claim is_floor(result, start, costs, ranges)

  var floor = [0; 9]
  for bytes in 0..9 {
    floor[bytes] = min(costs[start], ranges[start].count * bytes * one_byte + next[bytes])
  }

  floor
}

spec fn joining_cost(ranges: [Range], start: Int, end: Int, bytes: Int) -> Int {
  if not (0 <= start <= end <= ranges.size) { return 0 }
  total(ranges[start..end]) * bytes * one_byte
}

pub spec fn is_floor(floor: Floor, start: Int, costs: [Int], ranges: [Range]) -> Bool {
  start >= 0 and costs.size == ranges.size + 1 and every bytes in 0..9 {
    every end in start..=ranges.size {
      floor[bytes] <= joining_cost(ranges, start, end, bytes) + costs[end]
    }
  }
}

// If a bin needs this many bytes a key by `middle`, it does at any later end.
pub proof fn wider_costs_more(
  ranges: [Range],
  start: Int,
  middle: Int,
  end: Int,
  bytes: Int,
  prices: Prices,
) {
  require is_ascending(ranges), total(ranges) <= max_keys, 0 <= start < middle <= end <= ranges.size
  require 0 <= 8 * bytes <= u64(ranges[middle - 1].high - ranges[start].low).bit_width()

  claim run_cost(ranges, start, end, prices)
    >= prices.least_cost(bytes, total(ranges[start..middle]))
      + joining_cost(ranges, middle, end, bytes)

  // The keys on both sides of `middle` each pay for the wider bin's offsets. Without these steps,
  // the search may give up in a project that imports this package.
  spec count = total(ranges[start..end])
  spec width = u64(ranges[end - 1].high - ranges[start].low).bit_width()
  prove count == total(ranges[start..middle]) + total(ranges[middle..end])
  prove 0 <= count <= max_keys and width >= 8 * bytes
  prove run_cost(ranges, start, end, prices) >= (prices.entry_bits + count * width) * one_bit
  prove count * width >= count * 8 * bytes
}
