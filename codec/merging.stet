// Merges neighboring ranges into the cheapest set of bins, by dynamic programming.

import ./cost { Prices }
import ./ranges { Partition, Range }

// Returns the partition whose ranges are the cheapest bins.
pub fn merge(take start: Partition, prices: Prices) -> Partition {
  Partition { ranges, labels } = take start
  bins = cheapest_bins(ranges, prices)
  new_labels = ranges.map(range => u16(bins.partition_point(bin => bin.high < range.low)))
  Partition { ranges: bins, labels: labels.map(label => new_labels[label]) }
}

fn cheapest_bins(ranges: [Range], prices: Prices) -> List<Range> {
  first_ends = plan(ranges, prices)
  var bins = List<Range>(), start = 0
  while start < ranges.size {
    end = first_ends[start]
    count = ranges[start..end].sum(range => range.count)
    bins.push(Range { low: ranges[start].low, high: ranges[end - 1].high, count })
    start = end
  }

  bins
}

// For each start, returns where the first bin ends in the cheapest merging of ranges[start..].
simd fn plan(ranges: [Range], prices: Prices) -> List<Int> {
  var least_costs = List.filled(ranges.size + 1, 0), first_ends = List.filled(ranges.size, 0)
  for start in reverse 0..ranges.size {
    low = ranges[start].low
    var count = 0, least = 0, first_end = 0
    for last in start..ranges.size {
      count += ranges[last].count
      cost = prices.bin_cost(ranges[last].high - low, count) + least_costs[last + 1]

      // A tie goes to the wider bin.
      if last == start or cost <= least { (least, first_end) = (cost, last + 1) }
    }

    least_costs[start] = least
    first_ends[start] = first_end
  }

  first_ends
}
