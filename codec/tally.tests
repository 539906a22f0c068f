import random

fn expect_plain_tally(keys: [u64], cuts: [u64], key_size: Size, part_size: Size) {
  packed = keys.flat_map(key => copy key.le_bytes()[..key_size])
  tally = of_column(columns.of_keys(packed, key_size), cuts, part_size)

  var expected = List.filled(cuts.size + 1, List<u64>())
  for i, key in keys {
    slot = cuts.partition_point(cut => cut < key)
    expect columns.load(tally.slot_of_key, i, index_size(cuts.size + 1)) == u64(slot)
    expected[slot].push(key)
  }

  expect tally.slots.size == expected.size
  for i, slot in tally.slots {
    expect slot.count == expected[i].size
    expect slot.count == 0 or (slot.low == expected[i].min() and slot.high == expected[i].max())
  }
}

test "each key is counted in exactly one slot" (first: u64, keys: List<u64>, cuts: List<u64>) {
  // With the cuts among the keys, some keys fall just on a cut.
  expect_plain_tally([first].list() + keys + cuts, cuts.sorted(), 8, 64)
}

test "keys of each size are tallied, in several parts and batches" (seed: u32) {
  var rng = random.new(seed)
  key_size = 1 << rng.below(4)
  cuts = List.filled_by(rng.below(600), _ => rng.next() >> (64 - 8 * key_size)).sorted()
  keys = List.filled_by(1 + rng.below(2500), _ => rng.next() >> (64 - 8 * key_size))
  expect_plain_tally(keys, cuts, key_size, 64 << rng.below(7))
}
