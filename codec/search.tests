import random

fn expect_plain_counts(keys: [u64], cuts: [u64], key_size: Size) {
  var packed = keys.flat_map(key => copy key.le_bytes()[..key_size])
  padded = keys.size.round_up(vector_size)
  packed.grow_to(padded * key_size, 0)
  slot_size = index_size(cuts.size + 1)
  var slots = List.filled(padded * slot_size, u8(0))
  Search(cuts, key_size).find(packed, edit slots)
  for i, key in keys {
    expect columns.load(slots, i, slot_size) == u64(cuts.count(cut => cut < key))
  }
}

test "the search agrees with a plain count, up to the most cuts" {
  size = each(0, 1, 2, 7, 8, 127, 128, 255, 256, 511, 512, max_ranges - 1)
  cuts = List.filled_by(size, i => u64(2 * i))
  var keys = List.filled_by(75, i => u64(i * (2 * size + 2) / 74))
  keys[20] = u64.max_value()
  expect_plain_counts(keys, cuts, 8)
}

test "keys of each size are found, on and beside cuts that share bytes" (seed: u32) {
  var rng = random.new(seed)
  key_size = 1 << rng.below(4)
  cuts = List
    .filled_by(
      1 + rng.below(1 << rng.below(11)),
      _ => (rng.next() & 0x8301_8001_8001_8381) >> (64 - 8 * key_size),
    )
    .sorted()
  keys = List.filled_by(rng.below(400), _ => {
    (cuts[rng.below(cuts.size)] +% u64.wrap(rng.between(-1, 1)))
      & (u64.max_value() >> (64 - 8 * key_size))
  })

  expect_plain_counts(keys, cuts, key_size)
}
