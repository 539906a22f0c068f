test "extremes that the sample missed don't widen a busy bin" {
  var keys = List.filled_by(20_000, i => u64(1000 + i % 16))
  (keys[7001], keys[13_001]) = (0, u64.max_value())
  expect not sampling.propose_cuts(keys).any(cut => cut < 999 or cut > 1015)
  expect choose_bins(keys, :uint64).ranges.map(bin => (bin.low, bin.high))
    == [(0, 0), (1000, 1015), (u64.max_value(), u64.max_value())]
}
