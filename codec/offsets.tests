import random
import ./tables
import ./vectors

test "a bin is as wide as its span needs" {
  expect Bin.of_range(Range { low: 5, high: 5, count: 1 }) == Bin { low: 5, width: 0 }
  expect Bin.of_range(Range { low: 5, high: 12, count: 2 }) == Bin { low: 5, width: 3 }
  expect Bin.of_range(Range { low: 5, high: 13, count: 2 }) == Bin { low: 5, width: 4 }
  expect Bin.of_range(Range { low: 0, high: u64.max_value(), count: 2 }).width == 64
}

fn any_bits(edit rng: random.Rng, width: Int) -> u64 {
  vectors.right64(rng.next(), u64(64 - width))
}

test "numbers come back, and take only their offsets' bits" (seed: u32) {
  var rng = random.new(seed), labels = List<u8>(), numbers = List<u8>(), bits = 0
  size = each(1, 2, 4, 8)
  table = List.filled_by(1 + rng.below(400), _ => {
    Bin { low: any_bits(edit rng, 8 * size), width: rng.between(0, 8 * size) }
  })

  count = rng.between(0, 200)
  for i in 0..count.round_up(vector_size) {
    label = rng.below(table.size)
    labels.extend(u16(label).le_bytes()[..tables.index_size(table.size)])
    numbers.extend((table[label].low +% any_bits(edit rng, table[label].width)).le_bytes()[..size])
    if i < count { bits += table[label].width }
  }

  bins = Bins(table, size)
  var room = Room(batch_size * size), writer = Writer(bits)
  bins.write(labels, numbers, count, edit room, edit writer)
  writer.finish()
  expect writer.written().size == 6 + bits.ceil_div(8)

  var (stream, position) = Stream.open(writer.written()) else panic("a stream was written")
  var decoded = List.filled(numbers.size, u8(0))
  bins.read(labels, count, stream, edit position, edit room, edit decoded)
  expect decoded[..count * size] == numbers[..count * size] and stream.is_end(position)
}
