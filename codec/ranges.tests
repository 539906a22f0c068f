test "ranges shrink to their keys, and empty ones are dropped" {
  expect partition([7, 100, 3, 10, 7], [10, 20, 30]) == Partition {
    ranges: [Range { low: 3, high: 10, count: 4 }, Range { low: 100, high: 100, count: 1 }],
    labels: [0, 1, 0, 0, 0],
  }
}

fn expect_exact_partition(keys: [u64], cuts: [u64]) {
  Partition { ranges, labels } = partition(keys, cuts)
  for i, key in keys {
    expect ranges[labels[i]].has(key) and ranges.count(range => range.has(key)) == 1
  }

  for range in ranges {
    expect range.count == keys.count(key => range.has(key))
    expect keys.has(range.low) and keys.has(range.high)
    expect not cuts.any(cut => range.low <= cut < range.high)
  }

  for i in 1..ranges.size {
    expect cuts.any(cut => ranges[i - 1].high <= cut < ranges[i].low)
  }
}

test "each key is counted in exactly one range" (keys: List<u64>, cuts: List<u64>) {
  // With the cuts among the keys, some keys fall just on a cut.
  expect_exact_partition(keys + cuts, cuts.sorted())
}

test "the search agrees with a plain count, up to the most cuts" {
  size = each(0, 1, 2, 7, 8, max_ranges - 1)
  cuts = List.filled_by(size, i => u64(2 * i))
  var keys = List.filled_by(75, i => u64(i * (2 * size + 2) / 74))
  keys[20] = u64.max_value()
  expect find_slots(keys, cuts) == keys.map(key => u16(cuts.count(cut => cut < key)))
}
