import ./sampling

fn packed(keys: [u64]) -> List<u8> { keys.flat_map(key => key.le_bytes().list()) }

fn cuts_for(keys: [u64]) -> List<u64> { sampling.propose(columns.of_keys(packed(keys), 8)).cuts }
fn binned(keys: [u64]) -> Binned { choose(columns.of_keys(packed(keys), 8), cuts_for(keys)) }

fn binned_beside(keys: [u64], key: u64, count: Count) -> Binned? {
  choose_beside(columns.of_keys(packed(keys), 8), cuts_for(keys), key, count)
}

test "each key is in exactly one bin" (first: u64, rest: List<u64>) {
  keys = [first].list() + rest
  chosen = binned(keys)
  for i, key in keys {
    expect chosen.bins[chosen.bin_at(i)].has(key) and chosen.bins.count(bin => bin.has(key)) == 1
  }

  for bin in chosen.bins { expect bin.count == keys.count(key => bin.has(key)) }
}

test "extremes that the sample missed don't widen a busy bin" {
  var keys = List.filled_by(20_000, i => u64(1000 + i % 16))
  (keys[7001], keys[13_001]) = (0, u64.max_value())
  expect not cuts_for(keys).any(cut => cut < 999 or cut > 1015)
  expect binned(keys).bins.map(bin => (bin.low, bin.high))
    == [(0, 0), (1000, 1015), (u64.max_value(), u64.max_value())]
}

test "no bin reaches across a common key that was taken out" (
  others: List<u64>,
  key: u64,
  count: u16,
) {
  keys = others.filter(other => other != key)
  chosen = binned_beside(keys, key, Int(count) + 1) else return
  expect not chosen.bins.any(bin => bin.has(key))
  for i, other in keys {
    expect chosen.bins[chosen.bin_at(i)].has(other)
      and chosen.bins.count(bin => bin.has(other)) == 1
  }
}

test "a key is only taken out if that's cheapest" {
  expect binned_beside([4, 6, 4, 6], 5, 30) is none
  expect binned_beside([4, 6, 4, 6], 5, 3000)?.bins.size == 2
}

test "an entry is priced at a value's size and three bytes" {
  for kind in Kind.all {
    expect prices_for(1, kind).bin_cost(0, 1) == (kind.size + 3) * cost.one_byte
  }
}
