test "empty slots are dropped" {
  empty = Slot { low: u64.max_value(), high: 0, count: 0 }
  slots = [
    Slot { low: 3, high: 10, count: 4 },
    empty,
    Slot { low: 100, high: 100, count: 1 },
    empty,
  ]
  expect drop_empty(slots, proof_only([3, 4, 4, 10, 100]), proof_only([10, 50, 100])) == Partition {
    ranges: [Range { low: 3, high: 10, count: 4 }, Range { low: 100, high: 100, count: 1 }],
    labels: [0, 0, 1, 0],
  }
}
