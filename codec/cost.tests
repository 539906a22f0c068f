fn is_accurate(n: Count) -> Bool { (F64(log2(n)) / F64(one_bit) - F64(n).log2()).abs() < 1e-6 }

test "log2 is within a millionth of a bit" {
  for n in 1..5000 { expect is_accurate(n) }
  for n in 5000..max_keys by 997 { expect is_accurate(n) }
  for power in 1..=22 {
    expect log2(1 << power) == power * one_bit and is_accurate((1 << power) - 1)
  }
}

test "log2 never falls, so no bin of a chunk is named for less than nothing" {
  for n in 1..40_000 { expect log2(n - 1) <= log2(n) }
  for n in 40_000..max_keys by 997 { expect log2(n - 1) <= log2(n) }
}

test "a bin's cost, worked by hand" {
  // A quarter of the keys take 2 bits to name their bin, and offsets up to 7 take 3.
  prices = Prices(40, 64)
  expect prices.bin_cost(7, 16) == (40 + 16 * (2 + 3)) * one_bit
  expect prices.bin_cost(8, 16) == (40 + 16 * (2 + 4)) * one_bit
  expect prices.bin_cost(0, 64) == 40 * one_bit
  expect prices.bin_cost(u64.max_value(), 64) == (40 + 64 * 64) * one_bit
}
