// Checks that arrays in version 1 are still read: some that the first release wrote, and generated
// ones, which are compared with a slow decoder that follows codec/version1/FORMAT.md.

import bins { Kind }
import codec
import ../codec/version1/writing
import ./reading { Bits, lumpy_array, read_array }

fn expect_only_padding(edit input: Bits) {
  left = 8 * input.bytes.size - input.position
  expect left < 8 and input.read(left) == 0
}

data Entry { low: i128, width: Int, weight: Int }

fn plain_labels(stream: [u8], entries: [Entry], count: Int) -> List<Int> {
  size = entries.sum(entry => entry.weight)
  expect size.is_power_of_two() and size <= 1 << 14

  var owners = List.filled(size, 0), dealt = 0
  for bin, entry in entries {
    for _ in 0..entry.weight {
      owners[dealt * ((633 * size / 1024) | 1) % size] = bin
      dealt += 1
    }
  }

  var input = Bits { bytes: stream }, labels = List<Int>()
  var states = List.filled_by(4, _ => Int(input.read(size.trailing_zeros())))
  for i in 0..count.round_up(4) {
    state = states[i % 4]
    bin = owners[state]
    rank = entries[bin].weight + owners[..state].count(owner => owner == bin)
    var n = 0
    while rank << n < size { n += 1 }
    states[i % 4] = (rank << n) - size + Int(input.read(n))
    labels.push(bin)
  }

  expect states == [0, 0, 0, 0] and labels[count..].all(bin => bin == 0)
  expect_only_padding(edit input)
  labels[..count]
}

fn plain_chunk(edit input: Bits, bits: Int) -> List<i128> {
  count = Int(input.read(32))
  entries = List.filled_by(Int(input.read(16)), _ => {
    Entry { low: input.read(bits), width: Int(input.read(8)), weight: Int(input.read(16)) }
  })

  labels = plain_labels(input.read_bytes(Int(input.read(32))), entries, count)
  offset_stream = input.read_bytes(Int(input.read(32)))
  var offsets = Bits { bytes: offset_stream }
  keys = labels.map(bin => {
    key = entries[bin].low + offsets.read(entries[bin].width)
    expect bin == entries.size - 1 or key < entries[bin + 1].low
    key
  })

  expect_only_padding(edit offsets)
  keys
}

fn expect_both_read(bytes: [u8], kind: Kind) {
  encoded = writing.in_version1(bytes, kind)
  expect read_array(encoded, 1, plain_chunk) == bytes and bins.decode_raw(encoded, :little) == bytes
}

test "any array is read" (bytes: List<u8>, kind: Kind) {
  expect_both_read(bytes[..bytes.size - bytes.size % kind.size], kind)
}

test "lumpy arrays are read" (seed: u32, kind: Kind) {
  expect_both_read(lumpy_array(seed, kind), kind)
}

fn saved<T: bins.Element>(hex: Str) -> List<T> {
  encoded = codec.from_hex(hex) else panic("the test's hex is sound")
  numbers = bins.decode_raw(encoded, :big)
  expect bins.decode_raw(bins.join([encoded, encoded]), :big) == numbers + numbers
  bins.decode<T>(encoded)
}

test "arrays that the first release wrote are read, and joined" {
  expect saved<F64>("42494e530109d9d9dbe7") == []
  expect saved<u8>(
    "42494e5301003c0000000200000003000107010006000000"
      + "ab0441180401070000008fcfef0f080c00648ad985"
  ) == List.filled_by(60, i => u8(if i % 9 == 4 { 1 << (i % 8) } else { 0 }))
  expect saved<i16>(
    "42494e530105290000000300d85c030200008003010028a30301000a000000db5a6badb5d65a6b01"
      + "001000000088c61ad158231a6b44638d68ac118d050c401e89"
  ) == List.filled_by(41, i => i16((i % 3 - 1) * 9000 + i % 7))
  expect saved<F32>(
    "42494e5301081e0000000400ffc3e33900010000000080000100000000be000100000080be0001"
      + "0009000000d8b46cd8b46cd804000000000047f4fa9e"
  ) == List.filled_by(30, i => if i % 4 == 0 { F32(-9999) } else { F32(i % 3) / 8.0 })
  expect saved<Int>(
    "42494e5301070400000003000000000000000000000100ffffffffffffff7f040200ffffffffff"
      + "ffffff000100020000006800010000000899bb0178"
  ) == [Int.min_value(), 7, -1, Int.max_value()]
}
