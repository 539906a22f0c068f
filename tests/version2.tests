// Checks that arrays which version 2 wrote are still read. A round trip would pass after a change
// to both the writer and the reader, and so would the plain decoder if it was changed to match.
//
// People have saved arrays like those in version2/, so never write those files again.

import bins { Kind }
import random

const saved = embed "version2/"

fn expect_saved(name: Str, kind: Kind, numbers: [u8]) {
  (_, encoded) = saved.first_where(((file, _)) => file == "{name}.bins") else panic("it was saved")
  expect bins.describe(encoded) == bins.Summary { kind, count: numbers.size / kind.size }
  expect bins.decode_raw(encoded, :little) == numbers
}

// Unevenly crowded lumps, each up to 2^width wide, in numbers of `size` bytes.
fn lumpy(size: Int, count: Size, lumps: Size, width: Int) -> List<u8> {
  var rng = random.new(1), bytes = List<u8>()
  starts = List.filled_by(lumps, _ => rng.next())
  for _ in 0..count {
    lump = rng.below(1 + rng.below(lumps))
    bytes.extend((starts[lump] +% u64(rng.below(1 << (lump % (width + 1))))).le_bytes()[..size])
  }

  bytes
}

// Each of the others comes after a run of up to `longest` copies of one number.
fn nearly_constant(size: Int, others: Size, longest: Size) -> List<u8> {
  var rng = random.new(1), bytes = List<u8>()
  for other in lumpy(size, others, 3, 2).chunks(size) {
    bytes.grow_by(size * rng.below(longest), 0xc1)
    bytes.extend(other)
  }

  bytes
}

test "a saved array of each kind is read" {
  for kind in Kind.all { expect_saved(kind.name, kind, lumpy(kind.size, 300, 7, 5)) }
}

test "saved arrays that need no entropy coder are read" {
  expect_saved("empty", :float64, [])
  expect_saved("constant", :int32, List.filled(400, u8(0xc1)))
  expect_saved("noise", :uint64, lumpy(8, 40, 1000, 0))
}

test "saved runs are read" { expect_saved("runs", :float32, nearly_constant(4, 90, 40)) }

test "saved arrays of over 256 bins, and of over 1,024, are read" {
  expect_saved("many_bins", :uint32, lumpy(4, 3500, 330, 0))
  expect_saved("most_bins", :uint32, lumpy(4, 26_000, 1450, 0))
}

test "saved arrays of several batches, blocks and chunks are read" {
  expect_saved("batches", :uint16, lumpy(2, 2100, 40, 6))
  expect_saved("blocks", :uint8, lumpy(1, 132_000, 2, 0))
  expect_saved("chunks", :uint8, nearly_constant(1, 100, 100_000))
}
