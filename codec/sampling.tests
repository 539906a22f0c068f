import random
import ./ranges { Count }

fn cuts_for(keys: [u64]) -> List<u64> {
  propose(columns.of_keys(keys.flat_map(key => key.le_bytes().list()), 8)).cuts
}

fn is_set_apart(key: u64, cuts: [u64]) -> Bool { cuts.has(key - 1) and cuts.has(key) }

test cuts_for {
  [5]                  => [4, 5]
  [0]                  => [0]
  [u64.max_value(), 0] => [u64.max_value() / 2, u64.max_value()]
}

test "cuts rise" (first: u64, rest: List<u64>) {
  cuts = cuts_for([first].list() + rest)
  for i in 1..cuts.size { expect cuts[i - 1] < cuts[i] }
}

test "a common key in a smooth spread is set apart" {
  keys = List.filled_by(10_000, i => if i % 10 == 0 { u64(4321) } else { u64(i) })
  expect is_set_apart(4321, cuts_for(keys))
}

test "the gap between two lumps is cut out, with margins" {
  keys = List.filled_by(250, i => u64(if i < 83 { i } else { 1_000_000 + i }))
  cuts = cuts_for(keys)
  expect cuts.has(82 + 16) and cuts.has(1_000_082 - 16)
}

test "the sample sees every column of an interleaved table" {
  // There are 1,024 samples, so a fixed stride would be 16.
  cuts = cuts_for(List.filled_by(128 * 128, i => u64(1000 + 1000 * (i % 4))))
  for column in 1..=4 { expect is_set_apart(u64(1000 * column), cuts) }
}

test "lumps are parted even if there are more of them than stripes" {
  cuts = cuts_for(List.filled_by(900, i => u64(((i / 9) << 32) + i % 9)))
  for lump in 1..100 { expect cuts.has(u64((lump << 32) - 17)) }
}

test "only the widest gaps between lumps are cut when room is short" {
  // Each gap is wider than the one before.
  sample = List.filled_by(3 * 2100, i => u64(1000 * (i / 3) * (i / 3 + 1) + i % 3))
  var cutter = Cutter { stripe: 10, keys_per_sample: 1.0 }
  cutter.cut_all(sample, lump_edges(sample, 0), u64.max_value())
  expect cutter.cuts.size <= max_cuts and cutter.cuts.is_sorted()
  expect cutter.cuts.has(sample[sample.size - 3] - 17) and not cutter.cuts.has(sample[3] - 17)
}

test "busy lumps are parted before those with wider gaps when room is short" {
  // The first 100 keys are the closest together, and ten times as common as the others.
  sample = List
    .filled_by(2100, i => List.filled(if i < 100 { 30 } else { 3 }, u64(1000 * (i + 1) * (i + 1))))
    .flatten()
  var cutter = Cutter { stripe: 100, keys_per_sample: 1.0 }
  cutter.cut_all(sample, lump_edges(sample, 0), u64.max_value())
  expect cutter.cuts.size <= max_cuts and cutter.cuts.is_sorted()
  for key in sample[..3000] { expect is_set_apart(key, cutter.cuts) }
}

test "a smooth spread is cut at round numbers, and not often" {
  cuts = cuts_for(List.filled_by(10_000, i => u64(1_000_000 + 7 * i)))
  expect 20 < cuts.size < 64 and cuts[2..cuts.size - 2].all(cut => (cut + 1) % 256 == 0)
}

test "the sample's places rise through the whole column" (a: Count, b: Count) {
  (size, count) = (min(a, b) % 2000 + 1, max(max(a, b), 2000))
  chosen = places(count, size)
  expect chosen.size == size and chosen.is_sorted() and chosen[size - 1] < count
  expect chosen[0] <= count / size and chosen[size - 1] + count / size + 6 >= count
}

test "keys that repeat are set apart even if there are more of them than stripes" {
  cuts = cuts_for(List.filled_by(900, i => u64(10 + 10 * (i % 300))))
  for point in 1..=300 { expect is_set_apart(u64(10 * point), cuts) }
}

// Each cut costs time, and there can be 4,093.
test "evenly spread integers get few cuts, whatever their range" (seed: u32) {
  var rng = random.new(seed)
  (count, range) = (rng.between(1000, 2000 << rng.below(6)), rng.between(1, 2 << rng.below(18)))
  first = rng.next() >> rng.between(1, 63)
  expect cuts_for(List.filled_by(count, _ => first + u64(rng.below(range)))).size <= 400
}

test "dense keys aren't cut where the sample only missed some, but a common one is set apart" {
  var rng = random.new(1)
  keys = List.filled_by(20_000, i => u64(if i % 4 == 0 { 5 } else { 7 + rng.below(2500) }))
  bytes = keys.flat_map(key => key.le_bytes().list())
  cuts = propose(columns.of_keys(bytes, 8), each(ShortGaps.all)).cuts
  expect is_set_apart(5, cuts) and cuts.size <= 50
}

test "short gaps that are real are cut, unless they're to be ignored" {
  var rng = random.new(1)
  keys = List.filled_by(20_000, _ => u64(3 * rng.below(2500)))
  bytes = keys.flat_map(key => key.le_bytes().list())
  expect 3 * propose(columns.of_keys(bytes, 8), :ignore).cuts.size < cuts_for(keys).size
}

test "holes that only show in the whole sample are cut" {
  // One integer in five is never used.
  var rng = random.new(1)
  expect cuts_for(List.filled_by(100_000, _ => u64(rng.below(1800) * 5 / 4))).size > 600
}
