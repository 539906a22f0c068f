import random

fn range(low: u64, high: u64, count: u16) -> Range { Range { low, high, count } }

test "an even spread merges, and a lump and an outlier stay apart" {
  start = [range(0, 63, 500), range(64, 127, 500), range(200, 200, 900), range(9999, 9999, 1)]
  expect cheapest_bins(start, Prices(40, 1901)).ranges == [range(0, 127, 1000), start[2], start[3]]
}

test "no ranges make no bins" { expect cheapest_bins([], Prices(40, 0)).ranges == [] }

// A range, as its distance from the one before, its span and its count.
data Step { gap: u8, span: u16, count: u8 }
type Steps = List<Step> where 1 <= it.size <= 8

// The estimate as NOTES.md words it, in floats.
fn plain_cost(bins: [Range], entry_bits: u8) -> F64 {
  total = F64(bins.sum(bin => bin.count))
  bins.sum(bin => {
    var width = 0
    while 1 << width <= bin.high - bin.low { width += 1 }
    F64(entry_bits) + F64(bin.count) * (F64(width) + (total / F64(bin.count)).log2())
  })
}

// Joins each range to the one before it, if its bit of `joins` is set.
fn plain_merging(start: [Range], joins: Int) -> List<Range> {
  var bins: List<Range> = [start[0]]
  for i in 1..start.size {
    if (joins >> (i - 1)) & 1 == 0 {
      bins.push(start[i])
    } else {
      bins[bins.size - 1].high = start[i].high
      bins[bins.size - 1].count += start[i].count
    }
  }

  bins
}

test "no merging is cheaper, when all are tried" (steps: Steps, entry_bits: u8) {
  var start = List<Range>(), next = u64(0)
  for step in steps {
    start.push(range(next + step.gap, next + step.gap + step.span, u16(step.count) + 1))
    next += u64(step.gap) + step.span + 1
  }

  bins = cheapest_bins(start, Prices(entry_bits, start.sum(each_range => each_range.count))).ranges
  mergings = List.filled_by(1 << (start.size - 1), joins => plain_merging(start, joins))
  expect mergings.has(bins)

  // The two logarithms may each be off by a millionth of a bit, for up to 2,048 keys.
  for other in mergings {
    expect plain_cost(bins, entry_bits) <= plain_cost(other, entry_bits) + 0.01
  }
}

// Tries every end for every start.
fn plain_plan(start: [Range], prices: Prices) -> Plan {
  var costs = List.filled(start.size + 1, 0), first_ends = List.filled(start.size, 0)
  for first in reverse 0..start.size {
    var count = 0
    for last in first..start.size {
      count += start[last].count
      cost = prices.bin_cost(start[last].high - start[first].low, count) + costs[last + 1]
      if last == first or cost <= costs[first] {
        (costs[first], first_ends[first]) = (cost, last + 1)
      }
    }
  }

  Plan { costs, first_ends }
}

test "stopping at large gaps and skipping ends don't change the plan" (seed: u32, entry_bits: u8) {
  var rng = random.new(seed), start = List<Range>(), next = u64(0)
  (gap_bits, span_bits, count_bits) = (rng.below(57), rng.below(57), rng.below(12))
  for _ in 0..rng.below(60 << rng.below(3)) {
    low = next + u64(rng.below(1 << rng.between(0, gap_bits)))
    next = low + u64(rng.below(1 << rng.between(0, span_bits))) + 1
    start.push(range(low, next - 1, u16(1 + rng.below(1 << rng.between(0, count_bits)))))
  }

  prices = Prices(entry_bits, start.sum(each_range => each_range.count))
  expect plan(start, prices) == plain_plan(start, prices)
}

// Many ends then nearly tie, so a bound that's slightly too high would skip the best.
test "skipping ends doesn't change the plan for crowded ranges" (seed: u32, entry_bits: u8) {
  var rng = random.new(seed), start = List<Range>(), next = u64(0)
  (gap, span, count) = (1 << rng.below(9), 1 << rng.below(6), 1 << rng.below(10))
  (noise, rise) = (1 + rng.below(count), rng.below(3))
  for i in 0..rng.below(300) {
    low = next + u64(rng.below(gap))
    next = low + u64(rng.between(span.ceil_div(2), span))
    start.push(range(low, next - 1, u16(count + rng.below(noise) + rise * i)))
  }

  prices = Prices(entry_bits, start.sum(each_range => each_range.count))
  expect plan(start, prices) == plain_plan(start, prices)
}
