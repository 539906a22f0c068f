import random
import ./ranges { Count }

fn with_weights(weights: [Int]) -> List<Class> {
  weights.map(weight => Class { weight, index_bits: 0 })
}

// Writes `extra` as plain fields and then the symbols, reads both back, and returns their size.
fn size_after_round_trip(symbols: [u8], table: [Class], lanes: Lanes, extra: [Vector]) -> Int {
  eights = of8(_ => 8)
  var writer = Writer(8 * symbols.size + 8 * vector_size * extra.size)
  for row in reverse extra { writer.position.write<1>(edit writer.bytes, row, eights) }
  padded = symbols + List.filled(max_lanes, u8(0))
  first_states = Encoder(table).write(padded, symbols.size, lanes, edit writer)
  writer.finish()

  var (stream, position) = Stream.open(writer.written()) else panic("a stream was written")
  var decoded = List.filled(padded.size, u8(0))
  Decoder(table).read(first_states, symbols.size, edit stream, edit position, edit decoded)
  expect decoded[..symbols.size] == symbols
  for row in extra { expect position.read<1>(stream, eights) == row }
  expect stream.is_end(position)
  first_states.size + writer.written().size
}

test "decoding undoes encoding, whatever the weights and the lanes" (seed: u32, lanes: Lanes) {
  var rng = random.new(seed)
  var weights = List.filled(1 + rng.below(classes.max_classes), 1)
  while weights.sum() < states { weights[rng.below(1 + rng.below(weights.size))] += 1 }
  symbols = List.filled_by(rng.below(5 * lanes), _ => u8(rng.below(weights.size)))
  extra = List.filled_by(rng.below(6), _ => of8(_ => u8.wrap(rng.next())))
  _ = size_after_round_trip(symbols, with_weights(weights), lanes, extra)
}

test "the rarest and the commonest symbols come back" {
  symbols = List.filled_by(600, i => u8(i % 7 / 6))
  _ = size_after_round_trip(symbols, with_weights(each([1, 255], [255, 1])), each(1, 256), [])
}

test "skewed symbols take within 1% of their entropy, if there's a loan" {
  var rng = random.new(1)
  symbols = List.filled_by(20_000, _ => u8(rng.below(1 + rng.below(1 + rng.below(8)))))
  counts = List.filled_by(8, symbol => Count(symbols.count(other => other == symbol)))
  entropy = counts.sum(count => F64(count) * (20_000.0 / F64(count)).log2())
  var weights = counts.map(count => max(1, (count * states + 10_000) / 20_000))
  weights[0] += states - weights.sum()

  size = size_after_round_trip(symbols, with_weights(weights), 256, [Vector {}; 4]) - 256
  expect F64(8 * size) < 1.01 * entropy
}
