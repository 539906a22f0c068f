import ./writing { write_offsets }

test "offsets, worked by hand" {
  bins = [Bin(10, 3), Bin(100, 0), Bin(200, 6)]
  var out: List<u8> = [0xaa]
  write_offsets([15, 100, 233], [0, 1, 2], bins, edit out)
  expect out == [0xaa, 0b00001_101, 0b1]
}

// Compares `write_offsets` with a version that goes a bit at a time, and reads the fields back.
fn expect_plain_layout(fields: [(u64, Width)]) {
  widest = fields.map(((_, width)) => width).max() else 0
  bins = List.filled_by(widest + 1, width => Bin(0, width))
  labels = fields.map(((_, width)) => u16(width))
  keys = fields.map(((bits, width)) => bits & bins[width].mask)

  var expected = List<u8>(), position = 0
  for (bits, width) in fields {
    for bit in 0..width {
      if position % 8 == 0 { expected.push(0) }
      expected[position / 8] |= u8((bits >> bit) & 1) << (position % 8)
      position += 1
    }
  }

  var stream = List<u8>(), read_keys = List.filled(keys.size, u64(0))
  write_offsets(keys, labels, bins, edit stream)
  expect stream == expected
  var reader = Reader(bins)
  reader.read(stream, labels, edit read_keys)
  expect reader.position == position and reader.is_finished(stream)
  expect read_keys == keys
}

test "offsets match a plain version" (fields: List<(u64, Width)>) { expect_plain_layout(fields) }

test "every width, at every place in a word" {
  for before in 0..64 {
    for width in 0..=64 {
      expect_plain_layout([
        (0, before / 2),
        (0, before - before / 2),
        (u64.max_value(), width),
        (0b10, 2),
      ])
    }
  }
}
