import random
import ../ranges { Count, max_ranges }
import ./writing { encode_labels, fit_weights }

fn decoded(stream: [u8], weights: Weights, count: Size) -> List<u16>? {
  var decoder = Decoder(weights, stream), symbols = List.filled(count.round_up(lanes), u16(0))
  decoder.read(stream, edit symbols)
  symbols.truncate(count)
  if decoder.is_finished(stream) { symbols } else { none }
}

fn weights_of(take of_symbol: List<u16>) -> Weights {
  Weights.checked(of_symbol) else panic("the test's weights are possible")
}

test "a lone symbol takes no bits" {
  expect encode_labels([0, 0, 0, 0, 0], weights_of([1])) == []
  expect decoded([], weights_of([1]), 5) == [0, 0, 0, 0, 0]
}

test "two even symbols take a bit each" {
  // The first four are held in the starting states, and the last turn leads back to state 0.
  expect encode_labels([1, 0, 1, 1, 0, 1], weights_of([1, 1])) == [0b0010_1101, 0]
}

type Seeds = List<u8> where 1 <= it.size <= max_ranges

test "decoding undoes encoding, whatever the weights" (seeds: Seeds, picks: List<u16>) {
  weights = fit_weights(seeds.map(n => Count(Int(n) * n / 64 + 1)))
  symbols = picks.map(pick => u16(pick % weights.of_symbol.size))
  expect decoded(encode_labels(symbols, weights), weights, symbols.size) == symbols
}

test "the rarest symbols of the largest table come back" {
  var of_symbol = List.filled(max_ranges, u16(1))
  of_symbol[0] = (1 << max_state_bits) - (max_ranges - 1)
  weights = weights_of(of_symbol)
  symbols = List.filled_by(each(100..104), i => u16(max_ranges - 1 - i))
  expect decoded(encode_labels(symbols, weights), weights, symbols.size) == symbols
}

test "skewed symbols take within 1% of their entropy" {
  var rng = random.new(1)
  symbols = List.filled_by(20_000, _ => u16(rng.below(1 + rng.below(1 + rng.below(20)))))
  counts = List.filled_by(20, symbol => Count(symbols.count(other => other == symbol)))
  entropy = counts.sum(count => F64(count) * (20_000.0 / F64(count)).log2())
  expect F64(8 * encode_labels(symbols, fit_weights(counts)).size) < 1.01 * entropy
}

test "a stream of the wrong length isn't finished" {
  weights = weights_of([1, 1])
  expect decoded([0b0010_1101], weights, 6) is none
  expect decoded([0b0010_1101, 0, 0], weights, 6) is none
  expect decoded([0b0010_1101, 1], weights, 6) is none
}
