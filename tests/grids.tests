// Checks the sizes of columns that lie on a grid, and their bytes with grids off.

import bins { Element }
import math { pi }
import ../support/arrays { fingerprint }
import ../support/draws { column, magnitudes }

const count = 100_000

fn packed<T: Element>(values: [T], order: bins.ByteOrder) -> List<u8> {
  var bytes = List<u8>()
  for value in values {
    bits = value.pattern()
    if order is :big {
      bytes.extend(bits.be_bytes()[8 - T.kind.size..])
    } else {
      bytes.extend(bits.le_bytes()[..T.kind.size])
    }
  }

  bytes
}

// `without_grids` is the fingerprint with grids off.
fn expect_size<T: Element + Equal>(values: [T], most: Int, without_grids: (Int, u32)) {
  encoded = bins.encode(values)
  expect encoded.size <= most and encoded[4] == 3
  expect packed(bins.decode<T>(encoded), :little) == packed(values, :little)
  expect fingerprint(bins.encode(values, use_grids: false)) == without_grids
}

test "magnitudes" {
  values = magnitudes(count)
  expect values[..3] == [14.271, 19.794, 16.886]
  expect_size(values, 166_000, (558_478, 0x3015_8db3))
  expect_size(values[..10_000], 16_700, (64_086, 0x7555_79c1))
}

test "typed and raw magnitudes have one encoding" {
  (values, order, use_grids) = (magnitudes(count), each(bins.ByteOrder.all), each(true, false))
  encoded = bins.encode_raw(packed(values, order), :float64, order, use_grids)
  expect encoded == bins.encode(values, use_grids)
  expect bins.decode_raw(encoded, order) == packed(values, order)
}

test "combinations" {
  singles = magnitudes(count).map(value => F32(value))
  expect_size(singles, 166_000, (267_148, 0x6f87_1be4))
  expect_size(singles.map(value => F64(value)), 166_000, (558_705, 0xc878_16b1))
  expect_size(column(count, r => F64(5 * (r % 8000)) / 100.0), 166_000, (584_067, 0x961d_f699))
}

test "fluxes with gaps" {
  var patterns = column(count, r => {
    if r % 10 < 3 { return u64(0x7ff8_0000_0000_0123) }
    (if r % 1000 == 999 { pi * F64(r) } else { F64(r % 20_001 - 10_000) / 100.0 }).bits()
  })

  specials = [-0.0, F64.infinity(), -F64.infinity(), F64.from_bits(1), F64.max_value()]
  for i, special in specials { patterns[1 + i] = special.bits() }
  patterns[6] = 0xfff0_0000_0000_0001

  bytes = packed(patterns, :little)
  encoded = bins.encode_raw(bytes, :float64, :little)
  expect encoded.size <= 143_000 and bins.decode_raw(encoded, :little) == bytes
  expect fingerprint(bins.encode_raw(bytes, :float64, :little, use_grids: false))
    == (492_939, 0xaaa6_93f3)
}

test "widened floats" {
  values = column(count, r => F64(F32.from_bits(u32(0x3f80_0000 + r % (1 << 26)))))
  expect_size(values, 332_000, (687_536, 0x4309_0031))
}

test "steps" {
  var identifiers =
    column(count, r => if r % 20 == 0 { -1 } else { 10.pow(15) + 7 + 1000 * (r % 1_000_003) })
  (identifiers[1], identifiers[2]) = (Int.min_value(), Int.max_value())
  expect_size(identifiers, 248_000, (359_280, 0xb2fd_3c78))
  expect_size(column(count, r => u16(4 * (r % 16_384))), 178_500, (200_030, 0xdf0c_7a93))
}

fn is_no_larger<T: Element + Equal>(values: [T]) -> Bool {
  encoded = bins.encode(values)
  bins.decode<T>(encoded) == values and encoded.size <= bins.encode(values, use_grids: false).size
}

test "nothing to gain" {
  products = draws.products(count)
  encoded = bins.encode(products, use_grids: each(true, false))
  expect fingerprint(encoded) == (674_450, 0xe550_8483) and bins.decode<F64>(encoded) == products
  expect bins.encode(List<F64>()).size == 10
  expect is_no_larger([0.1, 0.2, 0.3]) and is_no_larger(List.filled(1000, 2.5))
  expect is_no_larger(column(count, r => u8(255 * (r % 2))))
}

test "an array on a grid is described and limited as its own numbers" {
  encoded = bins.encode(magnitudes(count))
  expect bins.describe(encoded) == bins.Summary { kind: :float64, count: 100_000 }
  expect bins.decode<F64>(encoded, max_bytes: 800_000).size == 100_000
  expect bins.decode<F64>(encoded, max_bytes: 799_999) fails :too_large(800_000)
  expect bins.decode_raw(encoded, :big, max_bytes: 799_999) fails :too_large(800_000)
  expect bins.decode<Int>(encoded) fails :wrong_kind(:float64)
}

test "an array on a grid is refused if it's damaged" {
  var encoded = bins.encode(magnitudes(count))
  expect bins.decode<F64>(encoded[..encoded.size - 1]) fails :bad_checksum

  // These are all the bits near each end, and a few between.
  for bit in 0..8 * encoded.size {
    if 400 <= bit < 8 * encoded.size - 64 and bit % 9973 != 0 { continue }
    encoded[bit / 8] ^= u8(1) << (bit % 8)
    expect bins.decode<F64>(encoded) fails :not_this_format | :unknown_version(_) | :bad_checksum
    encoded[bit / 8] ^= u8(1) << (bit % 8)
  }
}
