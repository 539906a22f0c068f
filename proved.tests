// A claim only covers the calls that return, so these show that real ones do.

import ./codec/classes { Class }
import ./codec/columns
import ./codec/offsets { Bin }

test "a nearly constant column is split, and comes back through its runs" {
  bytes = List.filled_by(5000, i => if i % 50 == 7 { u8(i / 50) } else { u8(200) })
  expect through_runs(columns.of_keys(bytes, 1)) == bytes.map(byte => u64(byte))
}

test "a column comes back through a block" {
  code = Code {
    key_size: 1,
    classes: [Class { weight: 192, index_bits: 0 }, Class { weight: 64, index_bits: 1 }],
    bins: [Bin { low: 0, width: 2 }, Bin { low: 100, width: 3 }, Bin { low: 200, width: 0 }],
  }

  slots = List.filled_by(1280, i => u8([0, 0, 1, 0, 2][i % 5]))
  bytes = List.filled_by(1250, i => 100 * slots[i] + if slots[i] < 2 { u8(i % 4) } else { 0 })
  expect through_block(columns.of_keys(bytes, 1), code, slots, [0, 1, 2], [750, 250, 250])
    == bytes.map(byte => u64(byte))
}

test "a column comes back through a grid" {
  bytes = List.filled_by(2500, i => u8(if i % 50 == 7 { 255 } else { 1 + 3 * (i % 80) }))
  grid = Grid { scale: :integer, places: 0, origin: 1, step: 3, key_size: 1, tick_size: 1 }
  expect through_grid(columns.of_keys(bytes, 1), grid) == bytes.map(byte => u64(byte))
}

test "parts can be joined both ways" {
  (a, b) = (bins.encode([1, 2]), bins.encode([3]))
  (in_stages, at_once) = joined_both_ways([a], [b, a], [b])
  expect in_stages == at_once and bins.decode<Int>(at_once) == [1, 2, 3, 1, 2, 3]
}
