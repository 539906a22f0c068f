import random

fn class(weight: Weight, index_bits: IndexBits) -> Class { Class { weight, index_bits } }

test "even bins share a class, and uneven ones don't" {
  expect fit([1000], 40) == [class(256, 0)]
  expect fit([1001, 1000, 1000, 999], 40) == [class(256, 2)]
  expect fit([2000, 1000, 1000], 40) == [class(128, 0), class(128, 1)]
}

test "spare bits buy one class, or a class for each bin" {
  counts: List<Count> = [2000, 1000, 1000]
  expect fit(counts, 40, spare_bits: 16) == [class(128, 0), class(64, 0), class(64, 0)]
  expect fit(counts, 40, spare_bits: 2000) == [class(256, 2)]
}

test "very rare bins share one state" {
  expect fit([4_000_000, 5, 4, 3, 2, 1], 40) == [class(255, 0), class(1, 3)]
}

test "each bin is in a class, and the classes cost little more than the entropy" (seed: u32) {
  var rng = random.new(seed)
  skew = rng.below(11)
  counts = List
    .filled_by(
      1 + rng.below(1 + rng.below(max_ranges)),
      _ => Count(1000 >> rng.below(1 + skew) | 1),
    )
    .sorted()
    .reversed()
  classes = fit(counts, 0)
  expect are_possible(classes) and bin_count(classes) >= counts.size

  total = F64(counts.sum())
  prices = classes.flat_map(c => {
    List.filled(1 << c.index_bits, F64(c.index_bits) + (256.0 / F64(c.weight)).log2())
  })

  var waste = 0.0
  for i, count in counts {
    waste += F64(count) * (prices[i] - (total / F64(count)).log2())
  }

  expect waste < 0.02 * total + 64.0
}

test "impossible classes are refused" {
  expect not are_possible([]) and not are_possible([class(255, 0)])
  expect not are_possible(List.filled(128, class(2, 0)))
  expect not are_possible([class(128, 12), class(128, 0)])
}
