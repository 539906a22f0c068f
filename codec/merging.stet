// Merges neighboring ranges into the cheapest set of bins. planning.stet has the search for them,
// and cheapest.stet says what it has to find.

part proofs/merging

import ./cheapest { estimate, is_best_from, is_cheapest_merging, is_merging, joins }
import ./cost { Prices }
import ./planning { Plan, plan }
import ./ranges { Partition, Range, add_up, are_counted, is_ascending, max_keys, total }

// Returns the partition whose ranges are the cheapest bins.
pub fn merge(start: Partition, prices: Prices) -> Partition {
  proved require is_ascending(start.ranges), total(start.ranges) <= max_keys

  claim is_cheapest_merging(result.ranges, start.ranges, prices)
  claim is_ascending(result.ranges) and result.labels.size == start.labels.size

  // Each key's bin covers the range that the key was in.
  claim every i, label in start.labels {
    if label < start.ranges.size {
      result.covers(i, start.ranges[label].low, start.ranges[label].high)
    }
  }

  Partition { ranges: bins, labels: bin_of_range } = cheapest_bins(start.ranges, prices)
  Partition { ranges: bins, labels: start.labels.map(label => bin_of_range[label]) }
}

// Returns the bins, with a label for each of the ranges.
fn cheapest_bins(ranges: [Range], prices: Prices) -> Partition {
  proved require is_ascending(ranges), total(ranges) <= max_keys

  claim is_cheapest_merging(result.ranges, ranges, prices)
  claim is_ascending(result.ranges) and result.labels.size == ranges.size
  claim every i, range in ranges { result.covers(i, range.low, range.high) }

  best = plan(ranges, prices)
  prove every other: List<Range> {
    if is_merging(other, ranges, ranges.size) { best.costs[0] <= estimate(other, prices) }
  } by {
    none_is_cheaper(other, ranges, ranges.size, best, prices)
  }

  var bins = List<Range>(), labels = List<u16>(), start = 0
  while start < ranges.size {
    invariant 0 <= start <= ranges.size and is_merging(bins, ranges, start)
    invariant estimate(bins, prices) + best.costs[start] == best.costs[0]
    invariant is_ascending(bins) and labels.size == start

    decreases ranges.size - start

    end = best.first_ends[start]
    count = ranges[start..end].sum(range => range.count)
    bin = Range { low: ranges[start].low, high: ranges[end - 1].high, count }
    labels.grow_to(end, u16(bins.size))
    bins.push(bin)
    start = end
  }

  Partition { ranges: bins, labels }
}
