import ../ranges { Count }
import ./writing { fit_weights }

test "the table is as small as the counts allow" {
  expect fit_weights([1000]) == Weights { state_bits: 0, of_symbol: [1] }
  expect fit_weights([2000, 1000, 1000]) == Weights { state_bits: 2, of_symbol: [2, 1, 1] }
}

test "a very rare symbol gets one state of the largest table" {
  expect fit_weights([4_000_000, 1]).of_symbol == [(1 << max_state_bits) - 1, 1]
}

type Seeds = List<u8> where 1 <= it.size <= max_ranges

test "every symbol gets a state, and none is left over" (seeds: Seeds) {
  counts = seeds.map(n => Count(Int(n) * n / 64 + 1))
  weights = fit_weights(counts)
  expect weights.of_symbol.size == counts.size and not weights.of_symbol.has(0)
  expect weights.of_symbol.sum(weight => Int(weight)) == 1 << weights.state_bits
}

// The shortest chunks have the most states for each value.
test "the encoder's table is never too large for its chunk" (seeds: Seeds, shift: u8) {
  counts = seeds.map(n => Count(1 + (Int(n) >> (shift % 8))))
  expect 1 << fit_weights(counts).state_bits <= max_states_per_value * counts.sum()
}

test "impossible weights are refused" {
  expect Weights.checked([]) is none
  expect Weights.checked([0, 4]) is none
  expect Weights.checked([1, 2]) is none
  expect Weights.checked([1 << 14, 1 << 14]) is none
  expect Weights.checked(List.filled(2 * max_ranges, u16(1))) is none
  expect Weights.checked([1, 3])?.state_bits == 2
}
