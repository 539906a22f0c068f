fn range(low: u64, high: u64, count: u16) -> Range { Range { low, high, count } }

test "an even spread merges, and a lump and an outlier stay apart" {
  start = [range(0, 63, 500), range(64, 127, 500), range(200, 200, 900), range(9999, 9999, 1)]
  expect cheapest_bins(start, Prices(40, 1901)).ranges == [range(0, 127, 1000), start[2], start[3]]
}

test "no ranges make no bins" { expect cheapest_bins([], Prices(40, 0)).ranges == [] }

// A range, as its distance from the one before, its span and its count.
data Step { gap: u8, span: u16, count: u8 }
type Steps = List<Step> where 1 <= it.size <= 8

// The estimate as NOTES.md words it, in floats.
fn plain_cost(bins: [Range], entry_bits: u8) -> F64 {
  total = F64(bins.sum(bin => bin.count))
  bins.sum(bin => {
    var width = 0
    while 1 << width <= bin.high - bin.low { width += 1 }
    F64(entry_bits) + F64(bin.count) * (F64(width) + (total / F64(bin.count)).log2())
  })
}

// Joins each range to the one before it, if its bit of `joins` is set.
fn plain_merging(start: [Range], joins: Int) -> List<Range> {
  var bins: List<Range> = [start[0]]
  for i in 1..start.size {
    if (joins >> (i - 1)) & 1 == 0 {
      bins.push(start[i])
    } else {
      bins[bins.size - 1].high = start[i].high
      bins[bins.size - 1].count += start[i].count
    }
  }

  bins
}

test "no merging is cheaper, when all are tried" (steps: Steps, entry_bits: u8) {
  var start = List<Range>(), next = u64(0)
  for step in steps {
    start.push(range(next + step.gap, next + step.gap + step.span, u16(step.count) + 1))
    next += u64(step.gap) + step.span + 1
  }

  bins = cheapest_bins(start, Prices(entry_bits, start.sum(each_range => each_range.count))).ranges
  mergings = List.filled_by(1 << (start.size - 1), joins => plain_merging(start, joins))
  expect mergings.has(bins)

  // The two logarithms may each be off by a millionth of a bit, for up to 2,048 keys.
  for other in mergings {
    expect plain_cost(bins, entry_bits) <= plain_cost(other, entry_bits) + 0.01
  }
}
