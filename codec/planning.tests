import random

// Tries every end for every start.
fn plain_plan(start: [Range], prices: Prices) -> Plan {
  var costs = List.filled(start.size + 1, 0), first_ends = List.filled(start.size, 0)
  for first in reverse 0..start.size {
    var count = 0
    for last in first..start.size {
      count += start[last].count
      cost = prices.bin_cost(start[last].high - start[first].low, count) + costs[last + 1]
      if last == first or cost <= costs[first] {
        (costs[first], first_ends[first]) = (cost, last + 1)
      }
    }
  }

  Plan { costs, first_ends }
}

test "stopping at large gaps and skipping ends don't change the plan" (seed: u32, entry_bits: u8) {
  var rng = random.new(seed), start = List<Range>(), next = u64(0)
  (gap_bits, span_bits, count_bits) = (rng.below(57), rng.below(57), rng.below(12))
  for _ in 0..rng.below(60 << rng.below(3)) {
    low = next + u64(rng.below(1 << rng.between(0, gap_bits)))
    next = low + u64(rng.below(1 << rng.between(0, span_bits))) + 1
    start.push(Range { low, high: next - 1, count: 1 + rng.below(1 << rng.between(0, count_bits)) })
  }

  prices = Prices(entry_bits, start.sum(each_range => each_range.count))
  expect plan(start, prices) == plain_plan(start, prices)
}

// Many ends then nearly tie, so a bound that's slightly too high would skip the best.
test "skipping ends doesn't change the plan for crowded ranges" (seed: u32, entry_bits: u8) {
  var rng = random.new(seed), start = List<Range>(), next = u64(0)
  (gap, span, count) = (1 << rng.below(9), 1 << rng.below(6), 1 << rng.below(10))
  (noise, rise) = (1 + rng.below(count), rng.below(3))
  for i in 0..rng.below(300) {
    low = next + u64(rng.below(gap))
    next = low + u64(rng.between(span.ceil_div(2), span))
    start.push(Range { low, high: next - 1, count: count + rng.below(noise) + rise * i })
  }

  prices = Prices(entry_bits, start.sum(each_range => each_range.count))
  expect plan(start, prices) == plain_plan(start, prices)
}
