fn cuts_for(keys: [u64]) -> List<u64> {
  propose_cuts(columns.of_keys(keys.flat_map(key => key.le_bytes().list()), 8))
}

fn is_set_apart(key: u64, cuts: [u64]) -> Bool { cuts.has(key - 1) and cuts.has(key) }

test cuts_for {
  [5]                  => [4, 5]
  [0]                  => [0]
  [u64.max_value(), 0] => [0, u64.max_value() - 1, u64.max_value()]
}

test "cuts rise" (first: u64, rest: List<u64>) {
  cuts = cuts_for([first].list() + rest)
  for i in 1..cuts.size { expect cuts[i - 1] < cuts[i] }
}

test "a common key in a smooth spread is set apart" {
  keys = List.filled_by(10_000, i => if i % 10 == 0 { u64(4321) } else { u64(i) })
  expect is_set_apart(4321, cuts_for(keys))
}

test "the gap between two lumps is cut out, with margins" {
  keys = List.filled_by(1000, i => u64(if i < 333 { i } else { 1_000_000 + i }))
  cuts = cuts_for(keys)
  expect cuts.has(332 + 16) and cuts.has(1_000_332 - 16)
}

test "the sample sees every column of an interleaved table" {
  // There are 128 stripes and 4,096 samples, so a fixed stride would be 4.
  cuts = cuts_for(List.filled_by(128 * 128, i => u64(1000 + 1000 * (i % 4))))
  for column in 1..=4 { expect is_set_apart(u64(1000 * column), cuts) }
}

test "lumps are parted even if there are more of them than stripes" {
  cuts = cuts_for(List.filled_by(900, i => u64(((i / 9) << 32) + i % 9)))
  for lump in 1..100 { expect cuts.has(u64((lump << 32) - 17)) }
}

test "only the widest gaps between lumps are cut when room is short" {
  var cuts = List.filled_by(max_cuts - 3, i => u64(10_000 + i))
  cut_between_lumps(edit cuts, [0, 1, 2, 1000, 1001, 1002, 9000, 9001, 9002, 9500, 9501, 9502])
  expect cuts[max_cuts - 3..] == [1002 + 16, 8999 - 16]
}

test "keys that repeat are set apart even if there are more of them than stripes" {
  cuts = cuts_for(List.filled_by(900, i => u64(10 + 10 * (i % 300))))
  for point in 1..=300 { expect is_set_apart(u64(10 * point), cuts) }
}
