import random

fn with_others(count: Size, places: [u32]) -> Split {
  Split { key: 0, count: count - places.size, others: [], places: places.list() }
}

test "runs, worked by hand" {
  // The divisor is 5, so the remainders 0 to 2 take two bits, and 3 and 4 take three.
  // The runs are 1 = 0 * 5 + 1, and 9 = 1 * 5 + 4.
  expect with_others(14, [1, 11]).encode() == (5, [0b111_10_01_1])
  expect decode([0b111_10_01_1], 5, 2, 14) == [1, 11]
}

test "runs that don't fit are refused" {
  expect decode([0b111_10_01_1], 5, 2, 11) is none
  expect decode([0b111_10_01_1], 5, 3, max_keys) is none
  expect decode([0b111_10_01_1, 0], 5, 2, 14) is none
  expect decode([], 5, 1, 14) is none
}

test "places come back, even if they're bunched at the ends" (seed: u32) {
  var rng = random.new(seed)
  count = 1 << rng.between(8, 22)
  places = List
    .filled_by(
      rng.below(200),
      _ => u32([rng.below(count), rng.below(99), count - 1 - rng.below(99)][seed % 3]),
    )
    .sorted()
  var distinct = places + [u32(count - 1)]
  distinct.dedup()
  (divisor, bytes) = with_others(count, distinct).encode()
  expect decode(bytes, divisor, distinct.size, count) == distinct
}

test "a column is split at its common key, and joins up again" (seed: u32) {
  var rng = random.new(seed)
  key_size = 1 << rng.below(4)
  common = rng.next() >> (64 - 8 * key_size)
  keys = List.filled_by(rng.between(500, 9000) / key_size + 200, _ => {
    if rng.chance(0.02) { common ^ (u64(1) << rng.below(8 * key_size)) } else { common }
  })

  packed = keys.flat_map(key => copy key.le_bytes()[..key_size])
  parts = split(columns.of_keys(packed, key_size)) else panic("the key is common")
  expect parts.key == common and parts.count == keys.count(key => key == common)
  var joined = List<u8>()
  parts.join(key_size, (start, batch) => {
    if start * key_size == joined.size { joined.extend(batch) }
  })

  expect joined == packed
}

test "a column isn't split if over an eighth of it is other keys" {
  expect split(columns.of_keys(List.filled_by(800, i => u8(i >= 700)), 1))?.count == 700
  expect split(columns.of_keys(List.filled_by(800, i => u8(i >= 699)), 1)) is none
}
