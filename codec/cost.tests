fn is_accurate(n: Count) -> Bool { (F64(log2(n)) / F64(one_bit) - F64(n).log2()).abs() < 1e-6 }

// The claims on the merging use this same logarithm, so it's tried for every count.
test "log2 is within a millionth of a bit" {
  set_time_limit(120s)
  for n in 1..=max_keys { expect is_accurate(n) }
  for power in 1..=22 { expect log2(1 << power) == power * one_bit }
}

test "log2 never falls, so no bin of a chunk is named for less than nothing" {
  set_time_limit(120s)
  for n in 1..=max_keys { expect log2(n - 1) <= log2(n) }
}

test "a bin's cost, worked by hand" {
  // A quarter of the keys take 2 bits to name their bin, and offsets up to 7 take 3.
  prices = Prices(40, 64)
  expect prices.bin_cost(7, 16) == (40 + 16 * (2 + 3)) * one_bit
  expect prices.bin_cost(8, 16) == (40 + 16 * (2 + 4)) * one_bit
  expect prices.bin_cost(0, 64) == 40 * one_bit
  expect prices.bin_cost(u64.max_value(), 64) == (40 + 64 * 64) * one_bit
}
